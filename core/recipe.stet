// Recipes, which make one glyph from another, and how to follow them.

import ./order { Point }
import ./outline { Contours }

// Turns 0 to 7 take (x, y) to (x, y), (-x, y), (x, -y), (-x, -y), (y, x), (-y, x), (y, -x) and
// (-y, -x).
pub type Turn = Int where 0 <= it <= 7

pub type Direction = forward | backward

// A contour of the other glyph, and the point of it to start from.
pub data Source { contour: Int, start: Int }

pub data Recipe {
  turn: Turn,
  // This is added after the turn. It can be beyond the range of a coordinate.
  offset: (Int, Int),
  direction: Direction,
  // One for each contour of the glyph that's made, in order.
  sources: List<Source>,
}

// Why a recipe was refused. The number is the position in `sources` of the one that's at fault.
pub type Misfit =
  | wrong_source_count
  | no_such_contour(Int)
  | contour_used_twice(Int)
  | no_such_start(Int)
  | point_out_of_range(Int)

pub fn follow(recipe: Recipe, glyph: [List<Point>]) -> Contours fails Misfit {
  if recipe.sources.size != glyph.size { fail :wrong_source_count }

  var made = Contours(), is_used = List.filled(glyph.size, false)
  for at, source in recipe.sources {
    points = glyph.get(source.contour) else fail :no_such_contour(at)
    if is_used[source.contour] { fail :contour_used_twice(at) }
    is_used[source.contour] = true
    if not (0 <= source.start < max(points.size, 1)) { fail :no_such_start(at) }

    if not points.all(point => stays_in_range(point, recipe.turn, recipe.offset)) {
      fail :point_out_of_range(at)
    }

    made.push(walk(points, source.start, recipe.turn, recipe.offset, recipe.direction))
  }

  made
}

// Goes once round a contour from `start`, turning and moving each point. All must stay in range.
pub fn walk(
  points: [Point],
  start: Size,
  turn: Turn,
  offset: (Int, Int),
  direction: Direction,
) -> List<Point> {
  List.filled_by(points.size, steps => {
    at = match direction {
      :forward => if start + steps < points.size {
        start + steps
      } else {
        start + steps - points.size
      }
      :backward => if steps <= start { start - steps } else { start - steps + points.size }
    }

    (x, y) = turned(points[at], turn)
    Point { x: i32(x + offset.0), y: i32(y + offset.1), on_curve: points[at].on_curve }
  })
}

// The result is wider than a point, since the least i32 has no opposite.
pub fn turned(point: Point, turn: Turn) -> (Int, Int) {
  (x, y) = if turn < 4 { (Int(point.x), Int(point.y)) } else { (Int(point.y), Int(point.x)) }
  (if turn % 2 == 0 { x } else { -x }, if turn % 4 < 2 { y } else { -y })
}

// The offset may be any Int, so this doesn't add it to anything.
fn stays_in_range(point: Point, turn: Turn, offset: (Int, Int)) -> Bool {
  (x, y) = turned(point, turn)
  (low, high) = (Int(i32.min_value()), Int(i32.max_value()))
  low - x <= offset.0 <= high - x and low - y <= offset.1 <= high - y
}
