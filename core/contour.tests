import ./model { spellings }
import ./samples { off, on, small_contours }

test "a contour starts at its least point, and heads for the lesser neighbor" {
  square = [on(0, 0), on(0, 9), off(9, 9), on(9, 0)]
  expect canonicalize([off(9, 9), on(9, 0), on(0, 0), on(0, 9)]) == square
  expect canonicalize([on(9, 0), off(9, 9), on(0, 9), on(0, 0)]) == square
}

test "a contour that passes its least point twice is settled by the points that follow" {
  expect canonicalize([on(0, 0), on(5, 5), on(4, 4), on(0, 0), on(3, 3), on(2, 2)])
    == [on(0, 0), on(2, 2), on(3, 3), on(0, 0), on(4, 4), on(5, 5)]
}

test "a contour with no points or one is left alone" {
  expect canonicalize([]).is_empty()
  expect canonicalize([off(1, 2)]) == [off(1, 2)]
}

test "every small contour gets the least of its spellings" {
  for points in small_contours(7) { expect canonicalize(points) == spellings(points).min() }
}

test "all the spellings of a contour get the same form" (points: Contour) {
  all = spellings(points)
  least = all.min()
  for spelling in all { expect canonicalize(spelling) == least }
}

test "points at the ends of the range are put in order" {
  (low, high) = (i32.min_value(), i32.max_value())
  corners = [on(low, low), on(low, high), on(low + 1, low), on(high, low), on(high, high)]
  points = [corners[each(0..5)], corners[each(0..5)], corners[each(0..5)]]
  expect canonicalize(points) == spellings(points).min()
}
