import random
import ./copy_model { plain_recipe }
import ./samples { off, on, random_copy, small_glyphs }

test "a form is moved to the corner of the range, unless it has to stay in place" {
  low = i32.min_value()
  glyph: Glyph = [[on(5, 9), off(7, 8), on(4, 8)], [on(6, 6)]]
  expect form_in(glyph, :in_place, upright) == [[on(6, 6)], [on(4, 8), on(5, 9), off(7, 8)]]
  expect form_in(glyph, :turned, Pose { turn: 1, direction: :backward })
    == [[on(low + 1, low)], [off(low, low + 2), on(low + 2, low + 3), on(low + 3, low + 2)]]
}

test "a glyph that's as wide as the range can be turned" {
  (low, high) = (i32.min_value(), i32.max_value())
  expect form_in([[on(low, low), off(high, high)]], :turned, Pose { turn: 3, direction: :forward })
    == [[off(low, low), on(high, high)]]
}

test "a copy has the same least form" (glyph: Glyph, level: Level, seed: u32) {
  var rng = random.new(seed)
  expect least_form(random_copy(glyph, level, edit rng), level) == least_form(glyph, level)
}

test "small glyphs have the same least form just when one is a copy of the other" {
  level = each(Level.all)
  glyphs = small_glyphs(2)
  forms = glyphs.map(glyph => least_form(glyph, level))
  for i, a in glyphs {
    for j, b in glyphs {
      expect (forms[i] == forms[j]) == (plain_recipe(a, b, level) is not none)
    }
  }
}
