import ./samples { off, on, small_glyphs }
import ./shape { Contour }

test "a point is hashed as x, y and its flag" {
  expect encode([on(1, -2), off(0x0102_0304, 0)])
    == [1, 0, 0, 0, 0xfe, 0xff, 0xff, 0xff, 1, 4, 3, 2, 1, 0, 0, 0, 0, 0]
}

test "every byte of the key affects a fingerprint" {
  zero = RunKey { bytes: [0; 16] }
  var other = copy zero
  other.bytes[each(0..16)] = 1
  expect of_contour(other, [on(1, 2)]) != of_contour(zero, [on(1, 2)])
  expect of_glyph(other, [[on(1, 2)]]) != of_glyph(zero, [[on(1, 2)]])
  expect of_labeled(other, [], [651]) != of_labeled(zero, [], [651])
}

test "a key is 16 fresh random bytes" {
  Random.bytes.answer_next(List.filled_by(16, at => u8(at)))
  key = new_key()
  expect key.bytes == [0, 1, 2, 3, 4, 5, 6, 7, 8, 9, 10, 11, 12, 13, 14, 15]
  expect new_key().bytes != key.bytes
}

test "glyphs that are crafted to be alike don't share a fingerprint" {
  // These differ in a flag, in where one contour ends, or in their empty and repeated contours.
  var glyphs = small_glyphs(3)
  for count in 3..200 {
    glyphs.push(List.filled(count, Contour()))
    glyphs.push(List.filled(count, [on(0, 0)].list()))
  }

  key = new_key()
  expect Set.of(glyphs.map(glyph => of_glyph(key, glyph))).size == glyphs.size
}

test "a label is hashed as all eight bytes of each number" {
  expect encode_label([0x0102_0304_0506_0708, -2])
    == [8, 7, 6, 5, 4, 3, 2, 1, 0xfe, 0xff, 0xff, 0xff, 0xff, 0xff, 0xff, 0xff]
}

test "labels that are crafted to be alike don't share a fingerprint, on any glyph" {
  // These differ in their length, in their order or in one bit.
  var labels: List<Label> = [[1, 2], [2, 1], [Int.min_value()]]
  for size in 0..20 { labels.push(List.filled(size, 0)) }
  for bit in 0..63 { labels.push([1 << bit]) }

  key = new_key()
  glyphs = small_glyphs(1)
  fingerprints = glyphs.flat_map(glyph => labels.map(label => of_labeled(key, glyph, label)))
  expect Set.of(fingerprints).size == glyphs.size * labels.size
}
