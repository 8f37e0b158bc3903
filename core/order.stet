// The order that decides which way of storing a contour is the canonical one.

import ./shape { Point }

// Orders contours by their size, and then by the first point at which they differ.
pub fn is_before(a: [Point], b: [Point]) -> Bool {
  claim result == precedes(a, b)

  if a.size != b.size { return a.size < b.size }
  for at in 0..a.size {
    if a[at] != b[at] { return a[at] < b[at] }
  }

  false
}

// The same order, for claims to use.
pub spec fn precedes(a: [Point], b: [Point]) -> Bool {
  at = first_difference(a, b)
  if a.size != b.size { a.size < b.size } else { at < a.size and a[at] < b[at] }
}

// The number of points at the start that both have in common.
pub spec fn first_difference(a: [Point], b: [Point]) -> Int {
  claim 0 <= result <= min(a.size, b.size)
  claim every at in 0..result { a[at] == b[at] }
  claim result == min(a.size, b.size) or a[result] != b[result]

  if a.size == 0 or b.size == 0 or a[0] != b[0] { 0 } else { 1 + first_difference(a[1..], b[1..]) }
}
