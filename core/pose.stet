// A form that a glyph shares with its copies, and with no other glyph.
//
// A pose is one turn and one direction for a whole glyph, which is then moved to a fixed place if
// the level allows that. Copies have the same poses in another order, so they have the same least.

import ./contour {
  is_rotation, least_rotation, rotate_to_least, rotation_has_same_least, rotation_is_symmetric,
}
import ./order { in_order, is_before, only_one_order }
import ./permutations { contour_at, positions_are_a_permutation }
import ./recipe {
  Direction, Recipe, Turn, after_steps, after_turn, all_in_range, is_coordinate, is_moved, is_walk,
  makes, turned, walk, walk_is_in_range,
}
import ./rotation { rotated }
import ./shape { Contour, Glyph, Point }

part pose_proofs

pub table Level | turn_count: Int | can_move: Bool {
  in_place      | 1               | false
  moved         | 1               | true
  turned        | 8               | true
}

pub data Pose { turn: Turn, direction: Direction }

pub const upright = Pose { turn: 0, direction: :forward }

pub fn pose_count(level: Level) -> Int { 2 * level.turn_count }

// Poses are numbered as recipes prefer them: the lowest turn, and then forward before backward.
pub fn pose_at(number: Int) -> Pose {
  require 0 <= number < 16

  Pose { turn: number / 2, direction: if number % 2 == 0 { :forward } else { :backward } }
}

pub fn least_form(glyph: Glyph, level: Level) -> Glyph {
  claim result == least_among(glyph, level, pose_count(level))

  var least = form_in(glyph, level, upright)
  for number in 1..pose_count(level) {
    form = form_in(glyph, level, pose_at(number))
    if form < least { least = form }
  }

  least
}

// The glyph in one pose, with nothing left of where its contours started or what order they had.
pub fn form_in(glyph: Glyph, level: Level, pose: Pose) -> Glyph {
  proved require allows(level, pose)
  claim result == posed_form(glyph, level, pose)

  var form = loops_in(glyph, pose, offset_in(glyph, level, pose.turn))
  prove form == posed_loops(glyph, level, pose)
  form.sort_with((a, b) => is_before(a, b))
  proof only_one_order(form, posed_loops(glyph, level, pose))
  form
}

// Each contour in a pose, from its least start.
pub fn loops_in(glyph: Glyph, pose: Pose, offset: (Int, Int)) -> List<Contour> {
  proved require every points in glyph { all_in_range(points, pose.turn, offset) }
  claim result == glyph.map(points => least_rotation(placed(points, pose, offset)))

  glyph.map(points => loop_in(points, pose, offset))
}

fn loop_in(points: [Point], pose: Pose, offset: (Int, Int)) -> Contour {
  proved require all_in_range(points, pose.turn, offset)
  claim result == least_rotation(placed(points, pose, offset))

  var posed = walk(points, 0, pose.turn, offset, pose.direction)
  prove posed == placed(points, pose, offset)
  rotate_to_least(edit posed)
  posed
}

// Moves a turned glyph until its least x and its least y are both the least i32. That's the only
// place where every glyph fits, since one may be as wide as the whole range.
pub fn offset_in(glyph: Glyph, level: Level, turn: Turn) -> (Int, Int) {
  claim result == home(glyph, level, turn)

  if not level.can_move { return (0, 0) }

  var left = 1 << 31, bottom = 1 << 31  // No turned point is beyond these.
  for done, points in glyph {
    invariant left == edge(glyph[..done], turn, :x) and bottom == edge(glyph[..done], turn, :y)

    for at, point in points {
      invariant left == least_along(points[..at], turn, :x, edge(glyph[..done], turn, :x))
      invariant bottom == least_along(points[..at], turn, :y, edge(glyph[..done], turn, :y))

      (x, y) = turned(point, turn)
      (left, bottom) = (min(left, x), min(bottom, y))
    }
  }

  (-(1 << 31) - left, -(1 << 31) - bottom)
}

// The rest of this file is only for the proofs.

// Whether a recipe at this level makes `b` from `a`. It says what a user means by "a copy", and
// doesn't depend on forms or on the columns of `Level`.
pub spec fn is_copy(a: Glyph, b: Glyph, level: Level) -> Bool {
  any recipe: Recipe { is_at_level(recipe, level) and makes(recipe, a, b) }
}

pub spec fn is_at_level(recipe: Recipe, level: Level) -> Bool {
  match level {
    :in_place => recipe.turn == 0 and recipe.offset == (0, 0)
    :moved => recipe.turn == 0
    :turned => true
  }
}

pub spec fn allows(level: Level, pose: Pose) -> Bool { pose.turn < level.turn_count }

// The plain version of `least_form`, for the first `count` poses.
pub spec fn least_among(glyph: Glyph, level: Level, count: Int) -> Glyph {
  require 1 <= count <= 16
  decreases count
  claim any number in 0..count { result == posed_form(glyph, level, pose_at(number)) }
  claim every number in 0..count { not (posed_form(glyph, level, pose_at(number)) < result) }

  form = posed_form(glyph, level, pose_at(count - 1))
  if count == 1 { return form }
  least = least_among(glyph, level, count - 1)
  if form < least { form } else { least }
}

// The plain version of `form_in`.
pub spec fn posed_form(glyph: Glyph, level: Level, pose: Pose) -> Glyph {
  opaque

  in_order(posed_loops(glyph, level, pose))
}

pub spec fn posed_loops(glyph: Glyph, level: Level, pose: Pose) -> List<Contour> {
  glyph.map(points => least_rotation(placed(points, pose, home(glyph, level, pose.turn))))
}

// What a walk from point 0 gives, so long as every point stays in range.
pub spec fn placed(points: [Point], pose: Pose, offset: (Int, Int)) -> Contour {
  opaque

  claim result.size == points.size
  claim every k in 0..points.size {
    result[k] == moved(points[after_steps(0, k, pose.direction, points.size)], pose.turn, offset)
  }

  range_list(0, points.size).map(k => {
    moved(points[after_steps(0, k, pose.direction, points.size)], pose.turn, offset)
  })
}

pub spec fn moved(point: Point, turn: Int, offset: (Int, Int)) -> Point {
  x = along(point, turn, :x) + offset.0
  y = along(point, turn, :y) + offset.1
  if is_coordinate(x) and is_coordinate(y) {
    Point { ..point, x: i32(x), y: i32(y) }
  } else {
    point
  }
}

// The plain version of `offset_in`.
pub spec fn home(glyph: Glyph, level: Level, turn: Int) -> (Int, Int) {
  claim if turn == 0 or level.can_move {
    every points in glyph { all_in_range(points, turn, result) }
  }

  if not level.can_move { return (0, 0) }
  (-(1 << 31) - edge(glyph, turn, :x), -(1 << 31) - edge(glyph, turn, :y))
}

pub type Axis = x | y

pub spec fn along(point: Point, turn: Int, axis: Axis) -> Int {
  (x, y) = after_turn(turn, point.x, point.y)
  if axis == :x { x } else { y }
}

// The least that any point could have along this axis. The most is 2^32 - 1 beyond it.
spec fn floor(turn: Int, axis: Axis) -> Int {
  min(
    along(Point { x: -2147483648, y: -2147483648, on_curve: true }, turn, axis),
    along(Point { x: 2147483647, y: 2147483647, on_curve: true }, turn, axis),
  )
}

// The least that the turned glyph has along this axis.
pub spec fn edge(glyph: Glyph, turn: Int, axis: Axis) -> Int {
  claim floor(turn, axis) <= result <= 1 << 31
  claim every points in glyph { is_beyond(points, turn, axis, result) }
  claim if has_points(glyph) {
    any points in glyph { not is_beyond(points, turn, axis, result + 1) }
  } else {
    result == 1 << 31
  }

  last = glyph.last() else return 1 << 31
  least_along(last, turn, axis, edge(glyph[..glyph.size - 1], turn, axis))
}

spec fn least_along(points: [Point], turn: Int, axis: Axis, so_far: Int) -> Int {
  claim min(floor(turn, axis), so_far) <= result <= so_far
  claim is_beyond(points, turn, axis, result)
  claim result == so_far or not is_beyond(points, turn, axis, result + 1)

  last = points.last() else return so_far
  min(least_along(points[..points.size - 1], turn, axis, so_far), along(last, turn, axis))
}

pub spec fn is_beyond(points: [Point], turn: Int, axis: Axis, bound: Int) -> Bool {
  every point in points { along(point, turn, axis) >= bound }
}

pub spec fn has_points(glyph: Glyph) -> Bool {
  any points in glyph { points.size > 0 }
}
