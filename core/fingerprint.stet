// Keyed hashes of canonical forms, and of their labels.

import siphash { siphash13, siphash_with_prefix_spec }
import ./labeling { Label }
import ./shape { Glyph, Point }

const point_size = 9
const number_size = 8

// A secret that fingerprints depend on. It can only be drawn at random, since a font could be
// crafted against a key that's fixed or known.
pub type RunKey { bytes: [u8; 16] }

pub fn new_key() -> RunKey {
  var bytes = [u8(0); 16]
  bytes.copy_from(Random.bytes(16))
  RunKey { bytes }
}

pub fn of_contour(key: RunKey, points: [Point]) -> u64 {
  claim result == contour_hash(key, 0, points)

  siphash13(key.bytes, 0, encode(points))
}

// Each contour is hashed along with the hash of those before it. A sum or an xor wouldn't do, as
// repeated contours would then cancel out or wrap around under every key.
pub fn of_glyph(key: RunKey, form: Glyph) -> u64 {
  claim result == glyph_hash(key, form)

  var hash: u64 = 0
  for points in form { hash = siphash13(key.bytes, hash, encode(points)) }
  hash
}

// The label has to count, or glyphs with one outline and many labels would collide.
pub fn of_labeled(key: RunKey, form: Glyph, label: Label) -> u64 {
  claim result == labeled_hash(key, form, label)

  siphash13(key.bytes, of_glyph(key, form), encode_label(label))
}

// No part of a point may be left out, or glyphs that differ only there would collide.
pub fn encode(points: [Point]) -> List<u8> {
  claim result.size == points.size * point_size
  claim every at, point in points { is_stored_at(result, at * point_size, point) }
  claim result == encoded(points)

  var bytes = List.filled(points.size * point_size, u8(0))
  for at, point in points {
    bytes.store_le32(at * point_size, u32.wrap(point.x))
    bytes.store_le32(at * point_size + 4, u32.wrap(point.y))
    bytes[at * point_size + 8] = u8(Int(point.on_curve))
  }

  proof only_one_encoding(bytes, points)
  bytes
}

fn encode_label(label: Label) -> List<u8> {
  claim result == encoded_label(label)

  var bytes = List.filled(label.size * number_size, u8(0))
  for at, number in label { bytes.store_le64(at * number_size, u64.wrap(number)) }
  proof only_one_label_encoding(bytes, label)
  bytes
}

// The rest of this file is only for the proofs.

pub spec fn is_made_of(key: RunKey, bytes: [u8]) -> Bool { key.bytes[..] == bytes }

// The plain version of `of_glyph`.
pub spec fn glyph_hash(key: RunKey, form: Glyph) -> u64 {
  last = form.last() else return 0
  contour_hash(key, glyph_hash(key, form[..form.size - 1]), last)
}

// SipHash-1-3 of the hash so far, followed by all of the points.
pub spec fn contour_hash(key: RunKey, so_far: u64, points: [Point]) -> u64 {
  siphash_with_prefix_spec(key.bytes[..], so_far, encoded(points), 1, 3)
}

// Whether hashing these two forms runs into a weakness of SipHash itself: two different inputs
// with the same output, or an output of 0, which is what a glyph's hash starts from. Finding either
// without the key is what SipHash is designed to prevent.
pub spec fn siphash_collides(key: RunKey, a: Glyph, b: Glyph) -> Bool {
  (any i in 0..a.size {
    any j in 0..b.size { steps_collide(key, a, i, b, j) }
  })
    or (any i in 0..a.size { step_output(key, a, i) == 0 })
    or (any j in 0..b.size { step_output(key, b, j) == 0 })
}

spec fn steps_collide(key: RunKey, a: Glyph, i: Int, b: Glyph, j: Int) -> Bool {
  require 0 <= i < a.size, 0 <= j < b.size

  (glyph_hash(key, a[..i]) != glyph_hash(key, b[..j]) or encoded(a[i]) != encoded(b[j]))
    and step_output(key, a, i) == step_output(key, b, j)
}

// This names SipHash, and not `contour_hash`, so that a weaker hash there can't count as a
// collision.
spec fn step_output(key: RunKey, form: Glyph, at: Int) -> u64 {
  require 0 <= at < form.size

  siphash_with_prefix_spec(key.bytes[..], glyph_hash(key, form[..at]), encoded(form[at]), 1, 3)
}

pub proof fn only_siphash_can_collide(key: RunKey, a: Glyph, b: Glyph) {
  require a != b, glyph_hash(key, a) == glyph_hash(key, b)
  claim siphash_collides(key, a, b)

  walk_back(key, a, a.size, b, b.size)
}

// Steps back through both forms together, for as long as SipHash was given the same input.
proof fn walk_back(key: RunKey, a: Glyph, i: Int, b: Glyph, j: Int) {
  require 0 <= i <= a.size, 0 <= j <= b.size
  require a[..i] != b[..j], glyph_hash(key, a[..i]) == glyph_hash(key, b[..j])
  decreases i
  claim siphash_collides(key, a, b)

  if i > 0 and j > 0 and not steps_collide(key, a, i - 1, b, j - 1) {
    prove a[i - 1] == b[j - 1]  // The same bytes can only come from the same contour.
    walk_back(key, a, i - 1, b, j - 1)
  }
}

// The plain version of `encode`.
spec fn encoded(points: [Point]) -> List<u8> {
  claim result.size == points.size * point_size
  claim every at, point in points { is_stored_at(result, at * point_size, point) }

  last = points.last() else return []
  encoded(points[..points.size - 1])
    + u32.wrap(last.x).le_bytes()[..]
    + u32.wrap(last.y).le_bytes()[..]
    + [u8(Int(last.on_curve))]
}

spec fn is_stored_at(bytes: [u8], at: Int, point: Point) -> Bool {
  0 <= at <= bytes.size - point_size
    and bytes.load_le32(at) == u32.wrap(point.x)
    and bytes.load_le32(at + 4) == u32.wrap(point.y)
    and Int(bytes[at + 8]) == Int(point.on_curve)
}

proof fn only_one_encoding(bytes: [u8], points: [Point]) {
  require bytes.size == points.size * point_size
  require every at, point in points { is_stored_at(bytes, at * point_size, point) }
  claim bytes == encoded(points)
}

// The plain version of `of_labeled`.
pub spec fn labeled_hash(key: RunKey, form: Glyph, label: Label) -> u64 {
  siphash_with_prefix_spec(key.bytes[..], glyph_hash(key, form), encoded_label(label), 1, 3)
}

// Whether the last step, which hashes the label, gives two different inputs the same output. Like
// `step_output`, this names SipHash.
pub spec fn label_steps_collide(
  key: RunKey,
  a: Glyph,
  a_label: Label,
  b: Glyph,
  b_label: Label,
) -> Bool {
  (a_hash, b_hash) = (glyph_hash(key, a), glyph_hash(key, b))
  (a_hash != b_hash or encoded_label(a_label) != encoded_label(b_label))
    and siphash_with_prefix_spec(key.bytes[..], a_hash, encoded_label(a_label), 1, 3)
      == siphash_with_prefix_spec(key.bytes[..], b_hash, encoded_label(b_label), 1, 3)
}

// The plain version of `encode_label`.
spec fn encoded_label(label: Label) -> List<u8> {
  claim holds_label(result, label)

  last = label.last() else return []
  encoded_label(label[..label.size - 1]) + u64.wrap(last).le_bytes()[..]
}

spec fn holds_label(bytes: [u8], label: Label) -> Bool {
  bytes.size == label.size * number_size
    and every at, number in label { bytes.load_le64(at * number_size) == u64.wrap(number) }
}

proof fn only_one_label_encoding(bytes: [u8], label: Label) {
  require holds_label(bytes, label)
  claim bytes == encoded_label(label)
}
