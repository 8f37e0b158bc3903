// Lists of positions, which put another list in a new order. This file is only for the proofs.

import ./shape { Contour }

// The contour at a position, or an empty one if there's none.
pub spec fn contour_at(contours: [Contour], at: Int) -> Contour {
  if 0 <= at < contours.size { contours[at] } else { [] }
}

// Distinct positions that fill a list's range are that range in some order.
pub proof fn positions_are_a_permutation(positions: [Int]) {
  require positions.all_distinct(at => at), every at in positions { 0 <= at < positions.size }
  claim is_permutation(positions, range_list(0, positions.size))

  pigeonhole_in_range(positions, at => at, 0, positions.size)
  prove every at in 0..positions.size {
    positions.count_of(at) == 1 and range_list(0, positions.size).count_of(at) == 1
  }
}

// And the other way round.
pub proof fn each_position_comes_once(positions: [Int], count: Int) {
  require count >= 0, is_permutation(positions, range_list(0, count))
  claim positions.size == count and every position in positions { 0 <= position < count }
  claim every position in 0..count { positions.has(position) }
  claim positions.all_distinct(position => position)
}
