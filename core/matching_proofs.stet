// Why two glyphs with the same form have a recipe between them.

part of matching

// Whether `pairs` gives each wanted loop a position of its own in `offered` that has that loop.
spec fn is_pairing(pairs: [Int], offered: [Contour], wanted: [Contour]) -> Bool {
  pairs.size == wanted.size
    and offered.size == wanted.size
    and pairs.all_distinct(at => at)
    and every at in 0..pairs.size {
      0 <= pairs[at] < offered.size and offered[pairs[at]] == wanted[at]
    }
}

proof fn sorted_positions_pair_up(positions: [Int], loops: [Contour]) {
  require is_permutation(positions, range_list(0, loops.size))
  require positions.sorted((a, b) => precedes(contour_at(loops, a), contour_at(loops, b)))
  claim is_pairing(positions, loops, in_order(loops))

  all = range_list(0, loops.size)
  prove all.map(at => contour_at(loops, at)) == loops
  only_one_order(positions.map(at => contour_at(loops, at)), loops)
}

proof fn ranks_give_pairing(
  offered: [Contour],
  offered_order: [Int],
  wanted: [Contour],
  wanted_order: [Int],
  pairs: [Int],
) {
  require is_pairing(offered_order, offered, in_order(wanted))
  require is_pairing(wanted_order, wanted, in_order(wanted))
  require pairs.size == wanted.size
  require every rank in 0..wanted.size { pairs[wanted_order[rank]] == offered_order[rank] }
  claim is_pairing(pairs, offered, wanted)

  pigeonhole_in_range(wanted_order, at => at, 0, wanted.size)
  prove every at in 0..wanted.size {
    any rank in 0..wanted.size { wanted_order[rank] == at }
  }
}

proof fn least_starts_give_shift(from: [Point], to: [Point]) {
  require is_rotation(from, to)

  spec lead = first_least_start(to, to.size)
  spec shift = first_least_start(rotated(from, lead), from.size)

  claim rotated(from, shift) == to

  ahead = rotated(from, lead)
  rotation_has_same_least(from, ahead)
  rotation_has_same_least(from, to)
  rotations_add(from, lead, shift)

  // Both sides are the least rotation, so they were equal before they were rotated by `lead`.
  prove rotated(rotated(from, shift), lead) == rotated(to, lead)
}

proof fn same_form_has_same_loops(kept: Glyph, made: Glyph, level: Level, pose: Pose) {
  require posed_form(kept, level, pose) == posed_form(made, level, upright)
  claim is_permutation(posed_loops(kept, level, pose), posed_loops(made, level, upright))
}

spec fn offset_between(kept: Glyph, made: Glyph, level: Level, pose: Pose) -> (Int, Int) {
  (from, to) = (home(kept, level, pose.turn), home(made, level, 0))
  (from.0 - to.0, from.1 - to.1)
}

proof fn paired_contours_can_walk(
  kept: Glyph,
  made: Glyph,
  level: Level,
  pose: Pose,
  pairs: [Int],
) {
  require allows(level, pose)
  require is_pairing(pairs, posed_loops(kept, level, pose), posed_loops(made, level, upright))

  spec offset = offset_between(kept, made, level, pose)

  claim every at in 0..made.size { can_walk(kept[pairs[at]], pose, offset, made[at]) }

  prove every at in 0..made.size { can_walk(kept[pairs[at]], pose, offset, made[at]) } by {
    same_loop_can_walk(
      kept[pairs[at]],
      pose,
      home(kept, level, pose.turn),
      made[at],
      home(made, level, 0),
    )
  }
}

// Go from `a` to where `b` is put, and then back to `b`.
proof fn same_loop_can_walk(
  a: [Point],
  pose: Pose,
  a_offset: (Int, Int),
  b: [Point],
  b_offset: (Int, Int),
) {
  require all_in_range(a, pose.turn, a_offset), all_in_range(b, 0, b_offset)

  spec put_a = placed(a, pose, a_offset)
  spec put_b = placed(b, upright, b_offset)

  require least_rotation(put_a) == least_rotation(put_b)

  claim can_walk(a, pose, (a_offset.0 - b_offset.0, a_offset.1 - b_offset.1), b)

  rotation_is_symmetric(put_b, least_rotation(put_b))
  rotation_is_transitive(put_a, least_rotation(put_a), put_b)
  walks_are_rotations(a, pose, a_offset, put_b)

  back = (-b_offset.0, -b_offset.1)
  prove is_walk(put_b, 0, 0, back, :forward, b)
  walks_combine(a, pose, a_offset, put_b, upright, back, b)
}

// The rest shows that a recipe exists, without running the code, which could run out of memory.

// A glyph that code could hold. A proof's lists have no limit.
pub spec fn fits_in_memory(glyph: Glyph) -> Bool {
  glyph.size <= 1 << 48 and every points in glyph { points.size <= 1 << 48 }
}

pub proof fn least_form_decides_copy(a: Glyph, b: Glyph, level: Level) {
  require fits_in_memory(a)

  spec count = pose_count(level)

  claim (least_among(a, level, count) == least_among(b, level, count)) == is_copy(a, b, level)

  prove every recipe: Recipe {
    if is_at_level(recipe, level) and makes(recipe, a, b) {
      least_among(a, level, count) == least_among(b, level, count)
    }
  } by {
    copy_has_same_least(recipe, a, b, level)
  }

  if least_among(a, level, count) == least_among(b, level, count) {
    same_least_has_matching_pose(a, b, level)
    prove every number in 0..count {
      if posed_form(a, level, pose_at(number)) == posed_form(b, level, upright) {
        is_copy(a, b, level)
      }
    } by {
      same_form_has_recipe(a, b, level, pose_at(number))
    }
  }
}

proof fn same_form_has_recipe(kept: Glyph, made: Glyph, level: Level, pose: Pose) {
  require fits_in_memory(kept), allows(level, pose)
  require posed_form(kept, level, pose) == posed_form(made, level, upright)
  claim is_copy(kept, made, level)

  pairs = some_pairing(posed_loops(kept, level, pose), posed_loops(made, level, upright))
  paired_contours_can_walk(kept, made, level, pose, pairs)

  offset = offset_between(kept, made, level, pose)
  sources = some_sources(kept, pose, offset, made, pairs)
  recipe = Recipe { turn: pose.turn, offset, direction: pose.direction, sources }
  prove is_at_level(recipe, level) and makes(recipe, kept, made)
}

spec fn some_pairing(offered: [Contour], wanted: [Contour]) -> List<Int> {
  decreases wanted.size
  claim if is_permutation(offered, wanted) { is_pairing(result, offered, wanted) }

  last = wanted.last() else return []
  found = offered.find_where(points => points == last) else return []
  rest = some_pairing(offered.without(found), wanted[..wanted.size - 1])
  rest.map(at => if at < found { at } else { at + 1 }) + [found]
}

spec fn some_sources(
  kept: Glyph,
  pose: Pose,
  offset: (Int, Int),
  made: Glyph,
  pairs: [Int],
) -> List<Source> {
  require fits_in_memory(kept), pairs.size == made.size
  require every at in 0..made.size {
    0 <= pairs[at] < kept.size and can_walk(kept[pairs[at]], pose, offset, made[at])
  }

  decreases made.size
  claim result.size == made.size
  claim every at in 0..made.size {
    result[at].contour == pairs[at]
      and is_walk(kept[pairs[at]], result[at].start, pose.turn, offset, pose.direction, made[at])
  }

  if made.size == 0 { return [] }
  last = made.size - 1
  points = kept[pairs[last]]
  start = some_start(points, pose, offset, made[last], max(points.size, 1))
  some_sources(kept, pose, offset, made[..last], pairs[..last])
    + [Source { contour: pairs[last], start }]
}

spec fn some_start(
  points: [Point],
  pose: Pose,
  offset: (Int, Int),
  made: [Point],
  count: Int,
) -> Int {
  decreases count
  claim if (any start in 0..count {
    is_walk(points, start, pose.turn, offset, pose.direction, made)
  }) {
    is_walk(points, result, pose.turn, offset, pose.direction, made)
  }

  if count <= 0 { return 0 }
  if is_walk(points, count - 1, pose.turn, offset, pose.direction, made) { return count - 1 }
  some_start(points, pose, offset, made, count - 1)
}
