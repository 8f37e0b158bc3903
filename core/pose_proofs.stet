// Why a copy has the same forms as the glyph that it's made from, and so the same least form.

part of pose

// One pose and then another.
pub spec fn combined(first: Pose, second: Pose) -> Pose {
  Pose {
    turn: combined_turn(first.turn, second.turn),
    direction: if first.direction == second.direction { :forward } else { :backward },
  }
}

// A turn can be told from where it takes (1, 2).
spec fn combined_turn(first: Int, second: Int) -> Int {
  opaque

  claim 0 <= result <= 7

  (x, y) = after_turn(first, 1, 2)
  (a, b) = after_turn(second, x, y)
  (if b == 1 or b == -1 { 4 } else { 0 })
    + (if a < 0 { 1 } else { 0 })
    + (if b < 0 { 2 } else { 0 })
}

proof fn turns_combine(first: Turn, second: Turn, x: Int, y: Int) {
  spec between = after_turn(first, x, y)

  claim after_turn(combined_turn(first, second), x, y) == after_turn(second, between.0, between.1)
}

// Only the quarter turns don't undo themselves.
pub spec fn undone(pose: Pose) -> Pose {
  Pose { ..pose, turn: if pose.turn == 5 { 6 } else if pose.turn == 6 { 5 } else { pose.turn } }
}

pub proof fn poses_form_a_group(level: Level, a: Pose, b: Pose) {
  require allows(level, a), allows(level, b)
  claim allows(level, combined(a, b)) and allows(level, undone(a))
  claim combined(a, upright) == a and combined(a, undone(a)) == upright
  claim combined(a, combined(undone(a), b)) == b
}

pub spec fn number_of(pose: Pose) -> Int {
  claim 0 <= result < 16 and pose_at(result) == pose

  2 * pose.turn + if pose.direction == :forward { 0 } else { 1 }
}

// Whether a walk from some start makes `made`.
pub spec fn can_walk(points: [Point], pose: Pose, offset: (Int, Int), made: [Point]) -> Bool {
  any start in 0..max(points.size, 1) {
    is_walk(points, start, pose.turn, offset, pose.direction, made)
  }
}

// A later start rotates what's made one way if the walk is forward, and the other way if not.
pub proof fn start_rotates(
  points: [Point],
  start: Int,
  pose: Pose,
  offset: (Int, Int),
  made: [Point],
) {
  require 0 <= start < max(points.size, 1), made.size == points.size
  require all_in_range(points, pose.turn, offset)

  spec from_zero = placed(points, pose, offset)

  claim is_walk(points, start, pose.turn, offset, pose.direction, made)
    == if pose.direction == :forward {
      rotated(from_zero, start) == made
    } else {
      rotated(made, start) == from_zero
    }
}

pub proof fn walks_are_rotations(points: [Point], pose: Pose, offset: (Int, Int), made: [Point]) {
  claim can_walk(points, pose, offset, made)
    == (all_in_range(points, pose.turn, offset) and is_rotation(placed(points, pose, offset), made))

  from_zero = placed(points, pose, offset)
  prove every start in 0..max(points.size, 1) {
    if is_walk(points, start, pose.turn, offset, pose.direction, made) {
      all_in_range(points, pose.turn, offset) and is_rotation(from_zero, made)
    }
  } by {
    walk_is_in_range(points, start, pose.turn, offset, pose.direction, made)
    start_rotates(points, start, pose, offset, made)
  }

  if all_in_range(points, pose.turn, offset) and is_rotation(from_zero, made) {
    rotation_is_symmetric(from_zero, made)
  }
}

// The offset of one move and then another.
spec fn combined_offset(first: (Int, Int), turn: Int, second: (Int, Int)) -> (Int, Int) {
  (x, y) = after_turn(turn, first.0, first.1)
  (x + second.0, y + second.1)
}

proof fn moves_combine(
  a: Point,
  first: Turn,
  offset: (Int, Int),
  b: Point,
  second: Turn,
  next_offset: (Int, Int),
  c: Point,
) {
  require is_moved(a, first, offset, b), is_moved(b, second, next_offset, c)
  claim is_moved(a, combined_turn(first, second), combined_offset(offset, second, next_offset), c)

  turns_combine(first, second, a.x, a.y)
}

pub proof fn walks_combine(
  a: [Point],
  pose: Pose,
  offset: (Int, Int),
  b: [Point],
  next: Pose,
  next_offset: (Int, Int),
  c: [Point],
) {
  require can_walk(a, pose, offset, b), can_walk(b, next, next_offset, c)

  spec both = combined(pose, next)
  spec both_offset = combined_offset(offset, next.turn, next_offset)

  claim can_walk(a, both, both_offset, c)

  size = a.size
  prove every first in 0..max(size, 1) {
    every second in 0..max(size, 1) {
      if is_walk(a, first, pose.turn, offset, pose.direction, b)
          and is_walk(b, second, next.turn, next_offset, next.direction, c) {
        can_walk(a, both, both_offset, c)
      }
    }
  } by {
    start = if size == 0 { 0 } else { after_steps(first, second, pose.direction, size) }
    prove every k in 0..size {
      is_moved(a[after_steps(start, k, both.direction, size)], both.turn, both_offset, c[k])
    } by {
      in_b = after_steps(second, k, next.direction, size)
      in_a = after_steps(first, in_b, pose.direction, size)
      moves_combine(a[in_a], pose.turn, offset, b[in_b], next.turn, next_offset, c[k])
    }
  }
}

proof fn walk_keeps_loop(
  a: [Point],
  pose: Pose,
  offset: (Int, Int),
  b: [Point],
  next: Pose,
  next_offset: (Int, Int),
) {
  require can_walk(a, pose, offset, b), all_in_range(b, next.turn, next_offset)

  spec of_a = placed(a, combined(pose, next), combined_offset(offset, next.turn, next_offset))
  spec of_b = placed(b, next, next_offset)

  claim least_rotation(of_b) == least_rotation(of_a)

  prove rotated(of_b, 0) == of_b
  walks_are_rotations(b, next, next_offset, of_b)
  walks_combine(a, pose, offset, b, next, next_offset, of_b)
  rotation_has_same_least(of_a, of_b)
}

spec fn shift_along(offset: (Int, Int), turn: Int, axis: Axis) -> Int {
  (x, y) = after_turn(turn, offset.0, offset.1)
  if axis == :x { x } else { y }
}

proof fn move_shifts_point(
  a: Point,
  first: Turn,
  offset: (Int, Int),
  b: Point,
  second: Turn,
  axis: Axis,
) {
  require is_moved(a, first, offset, b)
  claim along(b, second, axis)
    == along(a, combined_turn(first, second), axis) + shift_along(offset, second, axis)

  turns_combine(first, second, a.x, a.y)
}

proof fn walk_shifts_bound(
  a: [Point],
  pose: Pose,
  offset: (Int, Int),
  b: [Point],
  turn: Turn,
  axis: Axis,
  bound: Int,
) {
  require can_walk(a, pose, offset, b)

  spec both = combined_turn(pose.turn, turn)
  spec shift = shift_along(offset, turn, axis)

  claim is_beyond(a, both, axis, bound) == is_beyond(b, turn, axis, bound + shift)

  prove every start in 0..max(a.size, 1) {
    if is_walk(a, start, pose.turn, offset, pose.direction, b) {
      is_beyond(a, both, axis, bound) == is_beyond(b, turn, axis, bound + shift)
    }
  } by {
    prove every k in 0..a.size {
      along(b[k], turn, axis)
        == along(a[after_steps(start, k, pose.direction, a.size)], both, axis) + shift
    } by {
      move_shifts_point(
        a[after_steps(start, k, pose.direction, a.size)],
        pose.turn,
        offset,
        b[k],
        turn,
        axis,
      )
    }

    prove every at in 0..a.size {
      ahead = if pose.direction == :forward { at - start } else { start - at }
      along(b[if ahead < 0 { ahead + a.size } else { ahead }], turn, axis)
        == along(a[at], both, axis) + shift
    }
  }
}

// Whether each contour of `b` is a walk of the one in the same place in `a`.
pub spec fn walks_in_order(a: Glyph, pose: Pose, offset: (Int, Int), b: Glyph) -> Bool {
  a.size == b.size and every at in 0..a.size { can_walk(a[at], pose, offset, b[at]) }
}

proof fn walk_shifts_edge(
  a: Glyph,
  pose: Pose,
  offset: (Int, Int),
  b: Glyph,
  turn: Turn,
  axis: Axis,
) {
  require walks_in_order(a, pose, offset, b), has_points(a)

  spec both = combined_turn(pose.turn, turn)
  spec shift = shift_along(offset, turn, axis)

  claim edge(b, turn, axis) == edge(a, both, axis) + shift

  prove every at in 0..a.size {
    is_beyond(b[at], turn, axis, edge(a, both, axis) + shift)
      and is_beyond(a[at], both, axis, edge(b, turn, axis) - shift)
  } by {
    walk_shifts_bound(a[at], pose, offset, b[at], turn, axis, edge(a, both, axis))
    walk_shifts_bound(a[at], pose, offset, b[at], turn, axis, edge(b, turn, axis) - shift)
  }
}

proof fn walks_keep_form(
  a: Glyph,
  level: Level,
  pose: Pose,
  offset: (Int, Int),
  b: Glyph,
  next: Pose,
) {
  require walks_in_order(a, pose, offset, b)
  require allows(level, next), level.can_move or offset == (0, 0)
  claim posed_form(b, level, next) == posed_form(a, level, combined(pose, next))

  both = combined(pose, next)
  b_home = home(b, level, next.turn)
  if has_points(a) {
    walk_shifts_edge(a, pose, offset, b, next.turn, :x)
    walk_shifts_edge(a, pose, offset, b, next.turn, :y)

    // So both glyphs end up in the same place.
    prove home(a, level, both.turn) == combined_offset(offset, next.turn, b_home)
  }

  prove every at in 0..a.size {
    posed_loops(b, level, next)[at] == posed_loops(a, level, both)[at]
  } by {
    if a[at].size > 0 { walk_keeps_loop(a[at], pose, offset, b[at], next, b_home) }
  }
}

proof fn order_keeps_form(a: Glyph, b: Glyph, level: Level, pose: Pose) {
  require is_permutation(a, b)
  claim posed_form(a, level, pose) == posed_form(b, level, pose)

  permutation_has_same_items(a, b)
  prove edge(a, pose.turn, :x) == edge(b, pose.turn, :x)
  prove edge(a, pose.turn, :y) == edge(b, pose.turn, :y)
  prove is_permutation(posed_loops(a, level, pose), posed_loops(b, level, pose))
  only_one_order(in_order(posed_loops(a, level, pose)), posed_loops(b, level, pose))
}

pub proof fn recipe_keeps_form(recipe: Recipe, a: Glyph, b: Glyph, level: Level, next: Pose) {
  require is_at_level(recipe, level), makes(recipe, a, b), allows(level, next)

  spec pose = Pose { turn: recipe.turn, direction: recipe.direction }

  claim posed_form(b, level, next) == posed_form(a, level, combined(pose, next))

  positions = recipe.sources.map(source => source.contour)
  positions_are_a_permutation(positions)
  picked = positions.map(at => contour_at(a, at))
  prove range_list(0, a.size).map(at => contour_at(a, at)) == a
  order_keeps_form(picked, a, level, combined(pose, next))

  walks_keep_form(picked, level, pose, recipe.offset, b, next)
}

pub proof fn copy_has_same_least(recipe: Recipe, a: Glyph, b: Glyph, level: Level) {
  require is_at_level(recipe, level), makes(recipe, a, b)

  spec count = pose_count(level)

  claim least_among(a, level, count) == least_among(b, level, count)

  pose = Pose { turn: recipe.turn, direction: recipe.direction }

  // Each form of b is one of a's.
  prove every number in 0..count {
    not (posed_form(b, level, pose_at(number)) < least_among(a, level, count))
  } by {
    poses_form_a_group(level, pose, pose_at(number))
    recipe_keeps_form(recipe, a, b, level, pose_at(number))
    prove number_of(combined(pose, pose_at(number))) < count
  }

  // And each form of a is one of b's.
  prove every number in 0..count {
    not (posed_form(a, level, pose_at(number)) < least_among(b, level, count))
  } by {
    poses_form_a_group(level, pose, pose_at(number))
    poses_form_a_group(level, undone(pose), pose_at(number))
    recipe_keeps_form(recipe, a, b, level, combined(undone(pose), pose_at(number)))
    prove number_of(combined(undone(pose), pose_at(number))) < count
  }
}

// A form is itself a copy of its glyph.
proof fn form_keeps_form(glyph: Glyph, level: Level, pose: Pose, next: Pose) {
  require allows(level, pose), allows(level, next)
  claim posed_form(posed_form(glyph, level, pose), level, next)
    == posed_form(glyph, level, combined(pose, next))

  offset = home(glyph, level, pose.turn)
  loops = posed_loops(glyph, level, pose)

  // Its loops are walks of the glyph's contours, and sorting them changes nothing.
  prove every at in 0..glyph.size { can_walk(glyph[at], pose, offset, loops[at]) }

  walks_keep_form(glyph, level, pose, offset, loops, next)
  order_keeps_form(in_order(loops), loops, level, next)
}

// Whether `a` has, in some pose, the form that `b` has upright.
pub spec fn has_matching_pose(a: Glyph, b: Glyph, level: Level) -> Bool {
  any number in 0..pose_count(level) {
    posed_form(a, level, pose_at(number)) == posed_form(b, level, upright)
  }
}

pub proof fn same_least_has_matching_pose(a: Glyph, b: Glyph, level: Level) {
  spec count = pose_count(level)

  require least_among(a, level, count) == least_among(b, level, count)

  claim has_matching_pose(a, b, level)

  prove every i in 0..count {
    every j in 0..count {
      if posed_form(a, level, pose_at(i)) == posed_form(b, level, pose_at(j)) {
        has_matching_pose(a, b, level)
      }
    }
  } by {
    back = undone(pose_at(j))
    poses_form_a_group(level, pose_at(j), upright)
    form_keeps_form(a, level, pose_at(i), back)
    form_keeps_form(b, level, pose_at(j), back)
    prove number_of(combined(pose_at(i), back)) < count
  }
}
