// Keyed hashes of canonical forms.

import siphash { siphash13 }
import ./order { Point }

const point_size = 9

// A secret that fingerprints depend on. It can only be drawn at random, since a font could be
// crafted against a key that's fixed or known.
pub type RunKey { bytes: [u8; 16] }

pub fn new_key() -> RunKey {
  var bytes = [u8(0); 16]
  bytes.copy_from(Random.bytes(16))
  RunKey { bytes }
}

pub fn of_contour(key: RunKey, points: [Point]) -> u64 { siphash13(key.bytes, 0, encode(points)) }

// Each contour is hashed along with the hash of those before it. A sum or an xor wouldn't do, as
// repeated contours would then cancel out or wrap around under every key.
pub fn of_glyph(key: RunKey, form: [List<Point>]) -> u64 {
  var hash: u64 = 0
  for points in form { hash = siphash13(key.bytes, hash, encode(points)) }
  hash
}

// No part of a point may be left out, or glyphs that differ only there would share a bucket.
fn encode(points: [Point]) -> List<u8> {
  claim result.size == points.size * point_size
  claim every at, point in points { is_stored_at(result, at * point_size, point) }

  var bytes = List.filled(points.size * point_size, u8(0))
  for at, point in points {
    bytes.store_le32(at * point_size, u32.wrap(point.x))
    bytes.store_le32(at * point_size + 4, u32.wrap(point.y))
    bytes[at * point_size + 8] = u8(Int(point.on_curve))
  }

  bytes
}

spec fn is_stored_at(bytes: [u8], at: Int, point: Point) -> Bool {
  0 <= at <= bytes.size - point_size
    and bytes.load_le32(at) == u32.wrap(point.x)
    and bytes.load_le32(at + 4) == u32.wrap(point.y)
    and Int(bytes[at + 8]) == Int(point.on_curve)
}

pub proof fn different_contours_hash_different_bytes(a: [Point], b: [Point]) {
  claim if encode(a) == encode(b) { a == b }
}
