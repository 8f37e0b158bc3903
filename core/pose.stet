// A form that a glyph shares with its copies, and with no other glyph.
//
// A pose is one turn and one direction for a whole glyph, which is then moved to a fixed place if
// the level allows that. Copies have the same poses in another order, so they have the same least.

import ./contour { rotate_to_least }
import ./order { Point, is_before }
import ./outline { Contours }
import ./recipe { Direction, Turn, turned, walk }

pub table Level | turn_count: Int | can_move: Bool {
  in_place      | 1               | false
  moved         | 1               | true
  turned        | 8               | true
}

pub data Pose { turn: Turn, direction: Direction }

pub const upright = Pose { turn: 0, direction: :forward }

pub fn pose_count(level: Level) -> Int { 2 * level.turn_count }

// Poses are numbered as recipes prefer them: the lowest turn, and then forward before backward.
pub fn pose_at(number: Int) -> Pose {
  require 0 <= number < 16

  Pose { turn: number / 2, direction: if number % 2 == 0 { :forward } else { :backward } }
}

pub fn least_form(glyph: [List<Point>], level: Level) -> Contours {
  var least = form_in(glyph, level, upright)
  for number in 1..pose_count(level) {
    form = form_in(glyph, level, pose_at(number))
    if form < least { least = form }
  }

  least
}

// The glyph in one pose, with nothing left of where its contours started or what order they had.
pub fn form_in(glyph: [List<Point>], level: Level, pose: Pose) -> Contours {
  offset = offset_in(glyph, level, pose.turn)
  var form = glyph.map(points => loop_in(points, pose, offset))
  form.sort_with((a, b) => is_before(a, b))
  form
}

// One contour in a pose, from its least start.
pub fn loop_in(points: [Point], pose: Pose, offset: (Int, Int)) -> List<Point> {
  var posed = walk(points, 0, pose.turn, offset, pose.direction)
  rotate_to_least(edit posed)
  posed
}

// Moves a turned glyph until its least x and its least y are both the least i32. That's the only
// place where every glyph fits, since one may be as wide as the whole range.
pub fn offset_in(glyph: [List<Point>], level: Level, turn: Turn) -> (Int, Int) {
  if not level.can_move { return (0, 0) }

  var left = 1 << 31, bottom = 1 << 31  // No turned point is beyond these.
  for points in glyph {
    for point in points {
      (x, y) = turned(point, turn)
      (left, bottom) = (min(left, x), min(bottom, y))
    }
  }

  (-(1 << 31) - left, -(1 << 31) - bottom)
}
