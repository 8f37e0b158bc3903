import random
import ./core/model { spellings }
import ./core/samples { off, on, scrambled }

test "all the spellings of a contour have one fingerprint" (points: Contour) {
  key = new_run_key()
  expected = contour_fingerprint(key, points)
  for spelling in spellings(points) { expect contour_fingerprint(key, spelling) == expected }
  expect contour_fingerprint(key, points + [off(0, 0)]) != expected
}

test "how a glyph is stored doesn't change its fingerprint" (glyph: Glyph, seed: u32) {
  var rng = random.new(seed)
  key = new_run_key()
  expected = glyph_fingerprint(key, glyph)
  expect glyph_fingerprint(key, scrambled(glyph, edit rng)) == expected
  expect glyph_fingerprint(key, glyph + [[on(0, 0)]]) != expected
}
