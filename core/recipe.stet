// Recipes, which make one glyph from another, and how to follow them.

import ./shape { Contour, Glyph, Point }

// Turns 0 to 7 take (x, y) to (x, y), (-x, y), (x, -y), (-x, -y), (y, x), (-y, x), (y, -x) and
// (-y, -x).
pub type Turn = Int where 0 <= it <= 7

pub type Direction = forward | backward

// A contour of the other glyph, and the point of it to start from.
pub data Source { contour: Int, start: Int }

pub data Recipe {
  turn: Turn,
  // This is added after the turn. It can be beyond the range of a coordinate.
  offset: (Int, Int),
  direction: Direction,
  // One for each contour of the glyph that's made, in order.
  sources: List<Source>,
}

// Why a recipe was refused. The number is the position in `sources` of the one that's at fault.
pub type Misfit =
  | wrong_source_count
  | no_such_contour(Int)
  | contour_used_twice(Int)
  | no_such_start(Int)
  | point_out_of_range(Int)

pub fn follow(recipe: Recipe, glyph: [Contour]) -> Glyph fails Misfit {
  claim succeeds == can_follow(recipe, glyph)
  claim if succeeds { makes(recipe, glyph, result) }

  if recipe.sources.size != glyph.size { fail :wrong_source_count }

  var made = Glyph(), is_used = List.filled(glyph.size, false)
  for at, source in recipe.sources {
    invariant every contour in 0..glyph.size {
      is_used[contour] == any done in 0..at { recipe.sources[done].contour == contour }
    }

    invariant recipe.sources[..at].all_distinct(each => each.contour)
    invariant every done in 0..at {
      can_use(recipe, glyph, recipe.sources[done])
        and makes_contour(recipe, glyph, recipe.sources[done], made[done])
    }

    points = glyph.get(source.contour) else fail :no_such_contour(at)
    if is_used[source.contour] { fail :contour_used_twice(at) }
    is_used[source.contour] = true
    if not (0 <= source.start < max(points.size, 1)) { fail :no_such_start(at) }

    if not points.all(point => stays_in_range(point, recipe.turn, recipe.offset)) {
      fail :point_out_of_range(at)
    }

    made.push(walk(points, source.start, recipe.turn, recipe.offset, recipe.direction))
  }

  made
}

// Goes once round a contour from `start`, turning and moving each point. All must stay in range.
pub fn walk(
  points: [Point],
  start: Size,
  turn: Turn,
  offset: (Int, Int),
  direction: Direction,
) -> Contour {
  proved require start < max(points.size, 1), all_in_range(points, turn, offset)
  claim is_walk(points, start, turn, offset, direction, result)

  size = points.size
  List.filled_by(size, steps => {
    ahead = if direction == :forward { start + steps } else { start + size - steps }
    at = if ahead < size { ahead } else { ahead - size }
    (x, y) = turned(points[at], turn)
    Point { x: i32(x + offset.0), y: i32(y + offset.1), on_curve: points[at].on_curve }
  })
}

// The result is wider than a point, since the least i32 has no opposite.
pub fn turned(point: Point, turn: Turn) -> (Int, Int) {
  claim result == after_turn(turn, point.x, point.y)

  (x, y) = if turn < 4 { (Int(point.x), Int(point.y)) } else { (Int(point.y), Int(point.x)) }
  (if turn % 2 == 0 { x } else { -x }, if turn % 4 < 2 { y } else { -y })
}

// The offset may be any Int, so this doesn't add it to anything.
fn stays_in_range(point: Point, turn: Turn, offset: (Int, Int)) -> Bool {
  (x, y) = turned(point, turn)
  (low, high) = (Int(i32.min_value()), Int(i32.max_value()))
  low - x <= offset.0 <= high - x and low - y <= offset.1 <= high - y
}

// The rest of this file is only for the proofs. It says what a recipe means, and every rule about
// copies rests on it.

// Whether following the recipe on `glyph` gives exactly `made`.
pub spec fn makes(recipe: Recipe, glyph: Glyph, made: Glyph) -> Bool {
  uses_each_once(recipe.sources, glyph)
    and made.size == glyph.size
    and every at in 0..made.size { makes_contour(recipe, glyph, recipe.sources[at], made[at]) }
}

pub spec fn uses_each_once(sources: [Source], glyph: Glyph) -> Bool {
  sources.size == glyph.size
    and sources.all_distinct(source => source.contour)
    and every source in sources { 0 <= source.contour < glyph.size }
}

pub spec fn makes_contour(recipe: Recipe, glyph: Glyph, source: Source, made: [Point]) -> Bool {
  0 <= source.contour < glyph.size
    and is_walk(
      glyph[source.contour],
      source.start,
      recipe.turn,
      recipe.offset,
      recipe.direction,
      made,
    )
}

// Point k is point start + k, or start - k, going round the loop, and then turned and moved.
pub spec fn is_walk(
  points: [Point],
  start: Int,
  turn: Int,
  offset: (Int, Int),
  direction: Direction,
  made: [Point],
) -> Bool {
  0 <= start < max(points.size, 1) and made.size == points.size and every k in 0..made.size {
    is_moved(points[after_steps(start, k, direction, points.size)], turn, offset, made[k])
  }
}

// Where less than a lap of steps from `start` leads.
pub spec fn after_steps(start: Int, steps: Int, direction: Direction, size: Int) -> Int {
  at = if direction == :forward { start + steps } else { start - steps }
  if at < 0 { at + size } else if at >= size { at - size } else { at }
}

pub spec fn is_moved(point: Point, turn: Int, offset: (Int, Int), made: Point) -> Bool {
  (x, y) = after_turn(turn, point.x, point.y)
  made.x == x + offset.0 and made.y == y + offset.1 and made.on_curve == point.on_curve
}

pub spec fn after_turn(turn: Int, x: Int, y: Int) -> (Int, Int) {
  match turn {
    0 => (x, y)
    1 => (-x, y)
    2 => (x, -y)
    3 => (-x, -y)
    4 => (y, x)
    5 => (-y, x)
    6 => (y, -x)
    else => (-y, -x)
  }
}

// Whether the recipe fits the glyph, and keeps every point in range.
pub spec fn can_follow(recipe: Recipe, glyph: Glyph) -> Bool {
  uses_each_once(recipe.sources, glyph)
    and every source in recipe.sources { can_use(recipe, glyph, source) }
}

spec fn can_use(recipe: Recipe, glyph: Glyph, source: Source) -> Bool {
  0 <= source.contour < glyph.size
    and 0 <= source.start < max(glyph[source.contour].size, 1)
    and all_in_range(glyph[source.contour], recipe.turn, recipe.offset)
}

pub spec fn all_in_range(points: [Point], turn: Int, offset: (Int, Int)) -> Bool {
  every point in points {
    (x, y) = after_turn(turn, point.x, point.y)
    is_coordinate(x + offset.0) and is_coordinate(y + offset.1)
  }
}

pub spec fn is_coordinate(number: Int) -> Bool { -2147483648 <= number <= 2147483647 }

// A walk reaches every point, so if it gives a contour then all of them were in range.
pub proof fn walk_is_in_range(
  points: [Point],
  start: Int,
  turn: Int,
  offset: (Int, Int),
  direction: Direction,
  made: [Point],
) {
  require is_walk(points, start, turn, offset, direction, made)
  claim all_in_range(points, turn, offset)

  prove every at in 0..points.size {
    ahead = if direction == :forward { at - start } else { start - at }
    is_moved(points[at], turn, offset, made[if ahead < 0 { ahead + points.size } else { ahead }])
  }
}

// A recipe that makes a glyph isn't refused, and makes no other.
pub proof fn following_gives_what_it_makes(recipe: Recipe, glyph: Glyph, made: Glyph) {
  require makes(recipe, glyph, made)
  claim follow(recipe, glyph) == made

  prove every at in 0..made.size { can_use(recipe, glyph, recipe.sources[at]) } by {
    source = recipe.sources[at]
    walk_is_in_range(
      glyph[source.contour],
      source.start,
      recipe.turn,
      recipe.offset,
      recipe.direction,
      made[at],
    )
  }
}
