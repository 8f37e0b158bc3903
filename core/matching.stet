// Works out the recipe that makes one glyph from another.

import ./order { Point, is_before }
import ./pose { Level, Pose, form_in, loops_in, offset_in, pose_at, pose_count, upright }
import ./recipe { Direction, Recipe, Source, walk }
import ./rotation { least_start }

// Returns the preferred recipe that makes `made` from `kept`, or none if it isn't a copy.
pub fn recipe_between(kept: [List<Point>], made: [List<Point>], level: Level) -> Recipe? {
  wanted = form_in(made, level, upright)
  for number in 0..pose_count(level) {
    pose = pose_at(number)
    if form_in(kept, level, pose) == wanted { return recipe_in(kept, made, level, pose) }
  }

  none
}

// The recipe for a pose in which `kept` has the form that `made` has upright.
fn recipe_in(kept: [List<Point>], made: [List<Point>], level: Level, pose: Pose) -> Recipe {
  kept_offset = offset_in(kept, level, pose.turn)
  made_offset = offset_in(made, level, 0)
  offset = (kept_offset.0 - made_offset.0, kept_offset.1 - made_offset.1)

  contours = pair_up(loops_in(kept, pose, kept_offset), loops_in(made, upright, made_offset))

  sources = List.filled_by(made.size, at => {
    contour = contours[at]
    from_zero = walk(kept[contour], 0, pose.turn, offset, pose.direction)
    Source { contour, start: lowest_start(from_zero, made[at], pose.direction) }
  })

  Recipe { turn: pose.turn, offset, direction: pose.direction, sources }
}

// Both lists have the same loops. Gives each wanted one in turn the lowest unused position in
// `offered` that has it. Sorting both does that without a search, since equal loops keep their
// order.
fn pair_up(offered: [List<Point>], wanted: [List<Point>]) -> List<Int> {
  offered_order = sorted_positions(offered)
  wanted_order = sorted_positions(wanted)
  var pairs = List.filled(wanted.size, 0)
  for rank, at in wanted_order { pairs[at] = offered_order[rank] }
  pairs
}

fn sorted_positions(loops: [List<Point>]) -> List<Int> {
  var positions = List.filled_by(loops.size, at => at)
  positions.sort_with((a, b) => is_before(loops[a], loops[b]))
  positions
}

// Returns the lowest start that makes `made`, given what a start of 0 makes. A later start moves
// the points toward the front if the walk is forward, and toward the back if it's backward.
fn lowest_start(from_zero: [Point], made: [Point], direction: Direction) -> Size {
  match direction {
    :forward => lowest_shift(from_zero, made)
    :backward => lowest_shift(made, from_zero)
  }
}

// Returns the fewest points that can go from the front of `from` to its back to give `to`, which is
// one of its rotations. Those are the shifts that give the least rotation, if `from` has first been
// rotated by as much as `to` needs.
fn lowest_shift(from: [Point], to: [Point]) -> Size {
  var ahead = copy from
  ahead.rotate_left(least_start(to))
  least_start(ahead)
}
