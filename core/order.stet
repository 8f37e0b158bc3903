// The order that decides which way of storing a contour is the canonical one, and in which
// a form has its contours.

import ./shape { Contour, Point }

// Orders contours by their size, and then by the first point at which they differ.
pub fn is_before(a: [Point], b: [Point]) -> Bool {
  claim result == precedes(a, b)

  if a.size != b.size { return a.size < b.size }
  for at in 0..a.size {
    if a[at] != b[at] { return a[at] < b[at] }
  }

  false
}

// The rest of this file is only for the proofs.

// The plain version of `is_before`.
pub spec fn precedes(a: [Point], b: [Point]) -> Bool {
  at = first_difference(a, b)
  if a.size != b.size { a.size < b.size } else { at < a.size and a[at] < b[at] }
}

// The number of points at the start that both have in common.
pub spec fn first_difference(a: [Point], b: [Point]) -> Int {
  claim 0 <= result <= min(a.size, b.size)
  claim every at in 0..result { a[at] == b[at] }
  claim result == min(a.size, b.size) or a[result] != b[result]

  if a.size == 0 or b.size == 0 or a[0] != b[0] { 0 } else { 1 + first_difference(a[1..], b[1..]) }
}

// The plain version of sorting contours.
pub spec fn in_order(loops: [Contour]) -> List<Contour> {
  claim is_permutation(result, loops)
  claim result.sorted((a, b) => precedes(a, b))

  last = loops.last() else return []
  rest = in_order(loops[..loops.size - 1])
  at = rest.find_where(other => precedes(last, other)) else rest.size
  rest[..at] + [last] + rest[at..]
}

pub proof fn only_one_order(sorted: [Contour], loops: [Contour]) {
  require is_permutation(sorted, loops), sorted.sorted((a, b) => precedes(a, b))
  claim sorted == in_order(loops)
}
