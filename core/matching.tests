import random
import ./copy_model { plain_recipe }
import ./recipe { follow }
import ./samples { random_copy, restarted, small_contours, small_glyphs, symmetric_glyph }

test "a contour that repeats itself gets its lowest shift" {
  for points in small_contours(6) {
    rotations = List.filled_by(max(points.size, 1), start => restarted(points, start))
    for to in rotations { expect lowest_shift(points, to) == rotations.find(to) }
  }
}

test "every two small glyphs get the model's recipe, or none" {
  level = each(Level.all)
  glyphs = small_glyphs(2)
  for kept in glyphs {
    for made in glyphs {
      expect recipe_between(kept, made, level) == plain_recipe(kept, made, level)
    }
  }
}

test "a copy's recipe gives it back" (kept: Glyph, level: Level, seed: u32) {
  var rng = random.new(seed)
  made = random_copy(kept, level, edit rng)
  found = recipe_between(kept, made, level) else panic("it's a copy")
  expect follow(found, kept) == made
}

test "where many recipes fit, the model's is chosen" {
  level = each(Level.all)
  var rng = random.new(1)
  for _ in 0..1000 {
    kept = symmetric_glyph(edit rng)
    made = random_copy(kept, level, edit rng)
    expected = plain_recipe(kept, made, level) else panic("it's a copy")
    expect recipe_between(kept, made, level) == expected
  }
}

// A sort may treat a long list differently from a short one.
test "many equal contours are used in order" {
  var rng = random.new(1)
  few = small_contours(2)
  kept = List.filled_by(300, _ => copy few[rng.below(few.size)])
  made = random_copy(kept, :in_place, edit rng)
  expect recipe_between(kept, made, :in_place) == plain_recipe(kept, made, :in_place)
}
