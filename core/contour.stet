// A contour's canonical form, which is the least of all the ways to store its loop of points.

import ./order { Point, is_before, precedes }
import ./rotation { first_least_start, least_start, rotated, rotations_add, wrapped }

part contour_proofs

pub fn canonicalize(points: [Point]) -> List<Point> {
  claim result == canonical(points)

  var forward = copy points, backward = points.reversed()
  forward.rotate_left(least_start(forward))
  backward.rotate_left(least_start(backward))
  if is_before(backward, forward) { backward } else { forward }
}

// Whether `b` is `a` with any start point, and running either way.
pub spec fn same_loop(a: [Point], b: [Point]) -> Bool {
  is_rotation(a, b) or is_rotation(a.reversed(), b)
}

pub spec fn is_rotation(a: [Point], b: [Point]) -> Bool {
  any start in 0..=a.size { rotated(a, start) == b }
}

// The plain version of `canonicalize`.
pub spec fn canonical(points: [Point]) -> List<Point> {
  forward = least_rotation(points)
  backward = least_rotation(points.reversed())
  if precedes(backward, forward) { backward } else { forward }
}

spec fn least_rotation(points: [Point]) -> List<Point> {
  rotated(points, first_least_start(points, points.size))
}
