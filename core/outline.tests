import random
import ./model { is_same_outline }
import ./samples { on, scrambled, small_glyphs }

test "a glyph's contours are canonical, and sorted by size and then by their points" {
  expect canonicalize([[on(3, 3), on(2, 2)], [on(9, 9)], [on(5, 5), on(1, 1)]])
    == [[on(9, 9)], [on(1, 1), on(5, 5)], [on(2, 2), on(3, 3)]]
}

test "empty and repeated contours are kept" {
  expect canonicalize([[on(1, 1)], [], [on(1, 1)]]) == [[], [on(1, 1)], [on(1, 1)]]
}

test "how a glyph is stored doesn't change its form" (glyph: Glyph, seed: u32) {
  var rng = random.new(seed)
  form = canonicalize(glyph)
  expect canonicalize(scrambled(glyph, edit rng)) == form
  expect canonicalize(form) == form
  expect is_same_outline(form, glyph)
}

test "small glyphs have the same form just when they have the same outline" {
  glyphs = small_glyphs(2)
  forms = glyphs.map(glyph => canonicalize(glyph))
  for i, a in glyphs {
    for j, b in glyphs { expect (forms[i] == forms[j]) == is_same_outline(a, b) }
  }
}
