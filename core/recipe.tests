import ./samples { off, on, recipe_of }

fn triangle_and_dot() -> Glyph { [[on(0, 0), on(40, 0), on(0, 30)], [on(9, 9)]] }

test "a recipe picks contours and starts, and then turns and moves each point" {
  expect follow(recipe_of(6, (1, 2), :backward, [(1, 0), (0, 2)]), triangle_and_dot())
    == [[on(10, -7)], [on(31, 2), on(1, -38), on(1, 2)]]
  expect follow(recipe_of(0, (0, 0), :forward, [(0, 2), (1, 0)]), triangle_and_dot())
    == [[on(0, 30), on(0, 0), on(40, 0)], [on(9, 9)]]
}

test "each turn takes a point to its place, and keeps its flag" {
  made =
    List.filled_by(8, turn => follow(recipe_of(turn, (0, 0), :forward, [(0, 0)]), [[off(1, 2)]]))
  expect made.map(glyph => glyph[0][0]) == [
    off(1, 2),
    off(-1, 2),
    off(1, -2),
    off(-1, -2),
    off(2, 1),
    off(-2, 1),
    off(2, -1),
    off(-2, -1),
  ]
}

test "a recipe whose sources don't fit is refused" {
  (sources, expected): (List<(Int, Int)>, Misfit) = each(
    ([(0, 0), (0, 1)], :contour_used_twice(1)),
    ([(0, 0)], :wrong_source_count),
    ([(0, 0), (1, 0), (2, 0)], :wrong_source_count),
    ([(1, 0), (2, 0)], :no_such_contour(1)),
    ([(-1, 0), (0, 0)], :no_such_contour(0)),
    ([(1, 0), (0, 3)], :no_such_start(1)),
    ([(1, 0), (0, -1)], :no_such_start(1)),
    ([(1, Int.max_value()), (Int.min_value(), 0)], :no_such_start(0)),
  )

  expect follow(recipe_of(6, (1, 2), :backward, sources), triangle_and_dot()) fails misfit
    and misfit == expected
}

test "a recipe that would put a point out of range is refused" {
  far = each(2147483647, Int.max_value(), Int.min_value())
  offset = each((far, 0), (0, -1 - far))
  expect follow(
    recipe_of(6, offset, :backward, [(1, 0), (0, 2)]),
    triangle_and_dot(),
  ) fails :point_out_of_range(0)
}

test "a point may go to the very end of the range, and only its final place counts" {
  (low, high) = (i32.min_value(), i32.max_value())
  corner: Glyph = [[on(low, low)]]
  expect follow(recipe_of(3, (-1, -4294967296), :forward, [(0, 0)]), corner) == [[on(high, low)]]
  expect follow(recipe_of(3, (-4294967296, -1), :forward, [(0, 0)]), corner) == [[on(low, high)]]

  offset = each((0, -1), (-1, 0), (-4294967297, -1), (-1, -4294967297))
  expect follow(recipe_of(3, offset, :forward, [(0, 0)]), corner) fails :point_out_of_range(0)
}

test "an empty contour starts at 0, and takes any offset" {
  expect follow(recipe_of(5, (Int.max_value(), 1), :backward, [(0, 0)]), [[]]) == [[]]
  expect follow(recipe_of(0, (0, 0), :forward, [(0, 1)]), [[]]) fails :no_such_start(0)
  expect follow(recipe_of(0, (0, 0), :forward, []), []).is_empty()
}
