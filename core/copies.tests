import random
import ./copy_model { plain_copies }
import ./recipe { follow }
import ./samples { colliding_fingerprint, random_copy, similar_labels, symmetric_glyph }

// Has some copies of each outline at every level, so that a lower level has near misses.
fn font_of(outlines: [Glyph], edit rng: random.Rng) -> List<Glyph> {
  var glyphs = copy outlines
  for glyph in outlines {
    for level in Level.all { glyphs.push(random_copy(glyph, level, edit rng)) }
  }

  rng.shuffle(edit glyphs)
  glyphs
}

test "colliding fingerprints change no group and no recipe" {
  level = each(Level.all)
  count = each(1, 3)
  var rng = random.new(1)
  glyphs = font_of(List.filled_by(60, _ => symmetric_glyph(edit rng)), edit rng)
  copies = find(glyphs, none, level, identity => colliding_fingerprint(identity.form, count))
  expect copies == plain_copies(glyphs, level)
}

test "a labeled font gets the model's answer, even if every fingerprint collides" (
  level: Level,
  seed: u32,
) {
  var rng = random.new(seed)
  glyphs = font_of(List.filled_by(4, _ => symmetric_glyph(edit rng)), edit rng)
  labels = similar_labels(glyphs.size, edit rng)
  expect find(glyphs, labels, level, _ => 0) == plain_copies(glyphs, level, labels)
}

test "a font gets the model's answer, and each recipe gives back its glyph" (
  outlines: [Glyph; 3],
  level: Level,
  seed: u32,
) {
  var rng = random.new(seed)
  glyphs = font_of(outlines, edit rng)
  copies = find(glyphs, none, level, identity => u64(identity.form.size))
  expect copies == plain_copies(glyphs, level)
  for members in copies.grouping.groups {
    for index in members {
      expect follow(copies.recipes[index], glyphs[members[0]]) == glyphs[index]
    }
  }
}
