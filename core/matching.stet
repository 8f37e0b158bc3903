// Works out the recipe that makes one glyph from another.

import ./contour {
  is_rotation, least_rotation, rotation_has_same_least, rotation_is_symmetric,
  rotation_is_transitive,
}
import ./order { in_order, is_before, only_one_order, precedes }
import ./permutations { contour_at }
import ./pose {
  Level, Pose, allows, can_walk, copy_has_same_least, form_in, has_matching_pose, home, is_at_level,
  is_copy, least_among, loops_in, offset_in, placed, pose_at, pose_count, posed_form, posed_loops,
  same_least_has_matching_pose, start_rotates, upright, walks_are_rotations, walks_combine,
}
import ./recipe { Recipe, Source, all_in_range, is_walk, makes, walk }
import ./rotation { first_least_start, least_start, rotated, rotations_add }
import ./shape { Contour, Glyph, Point }

part matching_proofs

// Returns the preferred recipe that makes `made` from `kept`, or none if it isn't a copy.
pub fn recipe_between(kept: Glyph, made: Glyph, level: Level) -> Recipe? {
  claim (result is not none) == has_matching_pose(kept, made, level)
  claim if result is some(found) { is_at_level(found, level) and makes(found, kept, made) }
  claim never panics
  claim terminates

  wanted = form_in(made, level, upright)
  for number in 0..pose_count(level) {
    pose = pose_at(number)
    if form_in(kept, level, pose) == wanted { return recipe_in(kept, made, level, pose) }
  }

  none
}

// The recipe for a pose in which `kept` has the form that `made` has upright.
fn recipe_in(kept: Glyph, made: Glyph, level: Level, pose: Pose) -> Recipe {
  proved require allows(level, pose)
  proved require posed_form(kept, level, pose) == posed_form(made, level, upright)
  claim is_at_level(result, level) and makes(result, kept, made)

  proof same_form_has_same_loops(kept, made, level, pose)
  kept_offset = offset_in(kept, level, pose.turn)
  made_offset = offset_in(made, level, 0)
  offset = (kept_offset.0 - made_offset.0, kept_offset.1 - made_offset.1)

  contours = pair_up(loops_in(kept, pose, kept_offset), loops_in(made, upright, made_offset))

  proof paired_contours_can_walk(kept, made, level, pose, contours)

  var sources = List<Source>()
  for at, contour in contours {
    invariant sources.size == at
    invariant every done in 0..at {
      sources[done].contour == contours[done]
        and is_walk(
          kept[contours[done]],
          sources[done].start,
          pose.turn,
          offset,
          pose.direction,
          made[done],
        )
    }

    sources.push(Source { contour, start: lowest_start(kept[contour], pose, offset, made[at]) })
  }

  Recipe { turn: pose.turn, offset, direction: pose.direction, sources }
}

// Both lists have the same loops. Gives each wanted one in turn the lowest unused position in
// `offered` that has it. Sorting both does that without a search, since equal loops keep their
// order.
fn pair_up(offered: [Contour], wanted: [Contour]) -> List<Int> {
  proved require is_permutation(offered, wanted)
  claim is_pairing(result, offered, wanted)

  offered_order = sorted_positions(offered)
  wanted_order = sorted_positions(wanted)
  proof only_one_order(in_order(offered), wanted)

  var pairs = List.filled(wanted.size, 0)
  for rank, at in wanted_order {
    invariant every done in 0..rank { pairs[wanted_order[done]] == offered_order[done] }

    pairs[at] = offered_order[rank]
  }

  proof ranks_give_pairing(offered, offered_order, wanted, wanted_order, pairs)
  pairs
}

// Returns the loops' positions, sorted by loop.
fn sorted_positions(loops: [Contour]) -> List<Int> {
  claim is_pairing(result, loops, in_order(loops))

  var positions = List.filled_by(loops.size, at => at)
  prove positions == range_list(0, loops.size)
  positions.sort_with((a, b) => is_before(loops[a], loops[b]))
  proof sorted_positions_pair_up(positions, loops)
  positions
}

// Returns the lowest start from which a walk makes `made`. A later start moves the points toward
// the front if the walk is forward, and toward the back if it's backward.
fn lowest_start(points: [Point], pose: Pose, offset: (Int, Int), made: [Point]) -> Size {
  proved require can_walk(points, pose, offset, made)
  claim is_walk(points, result, pose.turn, offset, pose.direction, made)

  proof walks_are_rotations(points, pose, offset, made)
  from_zero = walk(points, 0, pose.turn, offset, pose.direction)
  prove from_zero == placed(points, pose, offset)

  start = match pose.direction {
    :forward => lowest_shift(from_zero, made)
    :backward => lowest_shift(made, from_zero)
  }

  proof start_rotates(points, start, pose, offset, made)
  start
}

// Returns the fewest points that can go from the front of `from` to its back to give `to`, which is
// one of its rotations. Those are the shifts that give the least rotation, if `from` has first been
// rotated by as much as `to` needs.
fn lowest_shift(from: [Point], to: [Point]) -> Size {
  proved require is_rotation(from, to)
  claim result < max(from.size, 1) and rotated(from, result) == to

  proof least_starts_give_shift(from, to)
  var ahead = copy from
  ahead.rotate_left(least_start(to))
  least_start(ahead)
}
