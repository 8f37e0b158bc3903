// A contour's canonical form, which is the least of all the ways to store its loop of points.

import ./order { is_before, precedes }
import ./rotation { first_least_start, least_start, rotated, rotations_add, wrapped }
import ./shape { Contour, Point }

part contour_proofs

pub fn canonicalize(points: [Point]) -> Contour {
  claim result == canonical(points)
  claim rotation.point_after.calls.size <= 12 * points.size  // That's one search in each direction.

  // Nearly every real contour is settled by its least point and that point's two neighbors.
  start = sole_least_point(points) else return search_both_ways(points)
  next = points[if start + 1 < points.size { start + 1 } else { 0 }]
  previous = points[if start > 0 { start - 1 } else { points.size - 1 }]
  if next == previous { return search_both_ways(points) }

  proof neighbors_decide_form(points, start)
  if next < previous { return cut_at(points, start) }
  var backward = cut_at(points, start + 1)
  backward.reverse()
  backward
}

// Starts a contour where that puts it first in order, and keeps its direction.
pub fn rotate_to_least(edit points: Contour) {
  claim points == least_rotation(old points)

  start = sole_least_point(points) else least_start(points)
  proof if is_sole_least(points, start) { sole_least_is_the_start(points, start) }
  points.rotate_left(start)
}

fn search_both_ways(points: [Point]) -> Contour {
  claim result == canonical(points)

  var forward = copy points, backward = points.reversed()
  forward.rotate_left(least_start(forward))
  backward.rotate_left(least_start(backward))
  if is_before(backward, forward) { backward } else { forward }
}

// Finds the point with the least position, unless another has that position too.
fn sole_least_point(points: [Point]) -> Size? {
  claim if result is some(start) { is_sole_least(points, start) }

  var least = position(try points.first()), start = 0, runner_up = Int.max_value()
  for at in 1..points.size {
    invariant 0 <= start < at and least == position(points[start])
    invariant every other in 0..at { other == start or position(points[other]) >= runner_up }

    here = position(points[at])
    runner_up = min(runner_up, max(least, here))
    start = if here < least { at } else { start }
    least = min(least, here)
  }

  if least < runner_up { start } else { none }
}

// Packs x and y into one number that sorts as they do, so that comparing takes no branch.
fn position(point: Point) -> Int { Int(point.x) * (1 << 32) + (Int(point.y) + (1 << 31)) }

fn cut_at(points: [Point], start: Size) -> Contour {
  require start <= points.size
  claim result == rotated(points, start)

  var moved = Contour()
  moved.reserve(points.size)
  moved.extend(points[start..])
  moved.extend(points[..start])
  moved
}

// The rest of this file is only for the proofs.

// Whether `b` is `a` with any start point, and running either way.
pub spec fn same_loop(a: [Point], b: [Point]) -> Bool {
  is_rotation(a, b) or is_rotation(a.reversed(), b)
}

pub spec fn is_rotation(a: [Point], b: [Point]) -> Bool {
  any start in 0..=a.size { rotated(a, start) == b }
}

// The plain version of `canonicalize`.
pub spec fn canonical(points: [Point]) -> Contour {
  forward = least_rotation(points)
  backward = least_rotation(points.reversed())
  if precedes(backward, forward) { backward } else { forward }
}

pub spec fn least_rotation(points: [Point]) -> Contour {
  rotated(points, first_least_start(points, points.size))
}

spec fn is_sole_least(points: [Point], start: Int) -> Bool {
  0 <= start < points.size and every at, point in points { at == start or points[start] < point }
}
