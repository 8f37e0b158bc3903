import random
import ./core/model { plain_groups, spellings }
import ./core/samples {
  off, on, random_copy, recipe_of, restarted, scrambled, similar_labels, symmetric_glyph,
}

// ---- Sample glyphs and helpers ----

fn square(left: i32, side: i32) -> Contour {
  [on(left, left), on(left, left + side), on(left + side, left + side), on(left + side, left)]
}

// The inner contour runs against the outer one, which makes it a hole.
fn ring() -> Glyph {
  [square(0, 90), [on(30, 30), on(60, 30), on(60, 60), on(30, 60)]]
}

// The ring with only its inner contour reversed.
fn solid() -> Glyph { [ring()[0], ring()[1].reversed()] }

// The last is the ring with both contours reversed and swapped, so it still has its hole.
fn solid_and_two_rings() -> List<Glyph> {
  [solid(), ring(), ring().reversed().map(points => points.reversed())]
}

// One triangle, and then the same one moved, mirrored and rotated.
fn four_triangles() -> List<Glyph> {
  [
    [[on(0, 0), on(40, 0), on(0, 30)]],
    [[on(140, 5), on(100, 35), on(100, 5)]],
    [[on(50, 0), on(50, 30), on(10, 0)]],
    [[on(0, 0), on(0, 40), on(-30, 0)]],
  ]
}

// Makes the next key from the bytes 0 to 15.
fn fix_next_key() { Random.bytes.answer_next(List.filled_by(16, at => u8(at))) }

// Finds copies, and checks what's expected of every answer.
fn checked_copies(glyphs: [Glyph], level: Level, labels: [Label]? = none) -> Copies {
  found = if labels is some(given) {
    find_labeled_copies(glyphs, given, level)
  } else {
    find_copies(glyphs, level)
  }

  expect found.recipes.size == glyphs.size and found.grouping.group_of.size == glyphs.size
  for number, members in found.grouping.groups {
    kept = glyphs[members[0]]
    in_order = List.filled_by(kept.size, contour => (contour, 0))
    expect found.recipes[members[0]] == recipe_of(0, (0, 0), :forward, in_order)
    for index in members {
      expect found.grouping.group_of[index] == number
      expect follow_recipe(found.recipes[index], kept) == glyphs[index]
    }
  }

  found
}

// ---- Canonical forms and fingerprints ----

test "a canonical glyph has its contours restarted, and sorted by size and then by their points" {
  glyph: Glyph = [[on(5, 5), on(0, 0), off(0, 0)], [on(7, 1), on(-2, 9)], [], [on(3, 3), on(-2, 9)]]
  expect canonical_glyph(glyph)
    == [[], [on(-2, 9), on(3, 3)], [on(-2, 9), on(7, 1)], [off(0, 0), on(0, 0), on(5, 5)]]
}

test "all the spellings of a contour have one fingerprint" (points: Contour) {
  key = new_run_key()
  expected = contour_fingerprint(key, points)
  for spelling in spellings(points) { expect contour_fingerprint(key, spelling) == expected }
  expect contour_fingerprint(key, points + [off(0, 0)]) != expected
}

test "how a glyph is stored doesn't change its fingerprint" (glyph: Glyph, seed: u32) {
  var rng = random.new(seed)
  key = new_run_key()
  expected = glyph_fingerprint(key, glyph)
  expect glyph_fingerprint(key, scrambled(glyph, edit rng)) == expected
  expect glyph_fingerprint(key, glyph + [[on(0, 0)]]) != expected
}

// The expected values came from another implementation of SipHash-1-3.
test "a fingerprint is the SipHash of the canonical form, under the bytes that were drawn" {
  fix_next_key()
  key = new_run_key()
  arch: Contour = [off(50, 90), on(-5, 0), on(100, 0)]
  expect contour_fingerprint(key, arch) == 0xdb45_9fbb_f3ee_69a5
  expect glyph_fingerprint(key, [arch, [], [off(7, 7)]]) == 0x35a7_e22c_5dff_8ace
}

test "the smallest glyphs have these fingerprints" {
  fix_next_key()
  key = new_run_key()
  expect glyph_fingerprint(key, []) == 0
  expect glyph_fingerprint(key, [[]]) == 6681494030261746940
  expect glyph_fingerprint(key, [[], []]) == 1465564037461693077
  expect contour_fingerprint(key, [on(3, 4)]) == 4091892828610367589
  expect glyph_fingerprint(key, [[on(3, 4)]]) == 4091892828610367589
}

// ---- Keys ----

test "each call draws a key of its own" {
  font: List<Glyph> = [[square(0, 9)]]
  for _ in 0..2 { _ = group_glyphs(font) }
  expect Random.bytes.calls.size == 2

  for _ in 0..2 { _ = find_copies(font, :moved) }
  expect Random.bytes.calls.size == 4

  for _ in 0..2 { _ = group_labeled_glyphs([[]], [[651]]) }
  expect Random.bytes.calls.size == 6

  for _ in 0..2 { _ = find_labeled_copies([[]], [[651]], :moved) }
  expect Random.bytes.calls.size == 8
}

// Under a known key, these all want one slot of the table, and are too many for its run.
test "real fingerprints that differ but crowd together don't split a group" {
  fix_next_key()
  key = new_run_key()
  var xs = List<i32>(), next: i32 = 0
  while xs.size < 200 {
    if glyph_fingerprint(key, [[on(next, 0)]]) % 1024 == 0 { xs.push(next) }
    next += 1
  }

  expect xs[..3] == [1526, 1845, 1920] and xs.last() == 208_129

  font: List<Glyph> = (xs + xs.reversed()).map(x => [[on(x, 0)]])
  expected: List<List<Int>> = List.filled_by(200, index => [index, 399 - index])
  fix_next_key()
  expect group_glyphs(font).groups == expected
  fix_next_key()
  expect checked_copies(font, :in_place).grouping.groups == expected
}

// ---- Grouping by outline ----

test "glyphs that are stored differently are merged, and the others aren't" {
  (outer, inner) = (ring()[0], ring()[1])
  grouping = group_glyphs([
    [outer, inner],
    [outer],
    [],
    [restarted(inner, 3).reversed(), restarted(outer, 1).reversed()],
    [],
    [restarted(outer, 2)],
  ])

  expect grouping.groups == [[0, 3], [1, 5], [2, 4]]
  expect grouping.group_of == [0, 1, 2, 0, 2, 1]
}

test "a font with no glyphs has no groups" {
  expect group_glyphs([]) == Grouping { groups: [], group_of: [] }
}

test "a glyph isn't merged with one that's nearly the same" {
  box = square(0, 9)
  near: Glyph = each(
    [square(1, 9)],                      // It's moved.
    [[box[0], box[2], box[1], box[3]]],  // The same points are joined differently.
    [[off(0, 0), box[1], box[2], box[3]]],
    [box + [box[0]]],
    [box + box],
    [box, box],
    [box, []],
    [copy box[..2], copy box[2..]],
  )

  expect group_glyphs([[box], near]).groups == [[0], [1]]
}

test "coordinates at the ends of their range are told apart" {
  (low, high) = (i32.min_value(), i32.max_value())
  wide = [on(low, high), on(high, low), on(high, high)].list()
  other = [on(low, low), on(high, low), on(high, high)].list()
  expect group_glyphs([[wide], [other], [wide.reversed()]]).groups == [[0, 2], [1]]
}

// The owner chose to keep this. Those who care about holes have `find_copies`.
test "reversing only a glyph's inner contour doesn't keep it out of the group" {
  expect group_glyphs([ring(), solid()]).groups == [[0, 1]]
}

test "a font is grouped as the model groups it" (
  outlines: List<Glyph>,
  picks: List<u8>,
  seed: u32,
) {
  var rng = random.new(seed), glyphs = copy outlines
  for pick in picks {
    if not outlines.is_empty() {
      glyphs.push(scrambled(outlines[Int(pick) % outlines.size], edit rng))
    }
  }

  rng.shuffle(edit glyphs)
  grouping = group_glyphs(glyphs)
  expect grouping.groups == plain_groups(glyphs)
  expect grouping.group_of.size == glyphs.size
  for glyph, number in grouping.group_of { expect grouping.groups[number].has(glyph) }

  labels = similar_labels(glyphs.size, edit rng)
  expect group_labeled_glyphs(glyphs, labels).groups == plain_groups(glyphs, labels)
}

// ---- Finding copies ----

test "each level finds more copies than the last" {
  font = four_triangles()
  expect checked_copies(font, :in_place).grouping.groups == [[0], [1], [2], [3]]
  expect checked_copies(font, :moved).grouping.groups == [[0, 1], [2], [3]]

  found = checked_copies(font, :turned)
  expect found.grouping.groups == [[0, 1, 2, 3]]
  expect found.recipes[1] == recipe_of(0, (100, 5), :forward, [(0, 1)])
  expect found.recipes[2] == recipe_of(1, (50, 0), :backward, [(0, 0)])
  expect found.recipes[3] == recipe_of(5, (0, 0), :forward, [(0, 0)])
}

test "every turn is found" {
  font: List<Glyph> = [
    [[on(1, 2), on(7, 2), off(1, 5)]],
    [[on(-1, 2), on(-7, 2), off(-1, 5)]],
    [[on(1, -2), on(7, -2), off(1, -5)]],
    [[on(-1, -2), on(-7, -2), off(-1, -5)]],
    [[on(2, 1), on(2, 7), off(5, 1)]],
    [[on(-2, 1), on(-2, 7), off(-5, 1)]],
    [[on(2, -1), on(2, -7), off(5, -1)]],
    [[on(-2, -1), on(-2, -7), off(-5, -1)]],
  ]

  found = checked_copies(font, :turned)
  expect found.grouping.groups == [[0, 1, 2, 3, 4, 5, 6, 7]]
  for turn in 0..8 {
    expect found.recipes[turn] == recipe_of(turn, (0, 0), :forward, [(0, 0)])
  }

  expect checked_copies(font, :moved).grouping.groups == [[0], [1], [2], [3], [4], [5], [6], [7]]
}

test "a ring isn't a copy of the solid that has the same contours" {
  font = solid_and_two_rings()
  found = checked_copies(font, each(Level.all))
  expect found.grouping.groups == [[0], [1, 2]]
  expect found.recipes[2] == recipe_of(0, (0, 0), :backward, [(1, 3), (0, 3)])
  expect group_glyphs(font).groups == [[0, 1, 2]]
}

test "moving one contour, changing a flag or scaling doesn't make a copy" {
  font: List<Glyph> = [
    [[on(0, 0), on(40, 0), on(0, 30)], [on(9, 9)]],
    [[on(0, 0), on(40, 0), on(0, 30)], [on(10, 9)]],
    [[on(0, 0), off(40, 0), on(0, 30)], [on(9, 9)]],
    [[on(0, 0), on(80, 0), on(0, 60)], [on(18, 18)]],
  ]

  expect checked_copies(font, each(Level.all)).grouping.groups == [[0], [1], [2], [3]]
}

test "offsets are exact at the ends of the range, and nothing wraps round" {
  (low, high) = (i32.min_value(), i32.max_value())
  font: List<Glyph> = [
    [[on(low, 0), off(low + 1, 0)]],
    [[on(high - 1, 0), off(high, 0)]],
    [[on(low + 1, 0), off(low, 0)]],
    [[on(high, 0), off(low, 0)]],
  ]

  found = checked_copies(font, :turned)
  expect found.grouping.groups == [[0, 1, 2], [3]]
  expect found.recipes[1] == recipe_of(0, (4294967294, 0), :forward, [(0, 0)])
  expect found.recipes[2] == recipe_of(1, (-4294967295, 0), :forward, [(0, 0)])
}

test "glyphs with one point or none have recipes too" {
  found = checked_copies([[], [[]], [], [[on(3, 4)]], [[on(-1, 0)]]], :turned)
  expect found.grouping.groups == [[0, 2], [1], [3, 4]]
  expect found.recipes[2] == recipe_of(0, (0, 0), :forward, [])
  expect found.recipes[4] == recipe_of(0, (-4, -4), :forward, [(0, 0)])

  expect checked_copies([[[], []], [[], []]], :turned).recipes[1]
    == recipe_of(0, (0, 0), :forward, [(0, 0), (1, 0)])
}

test "an empty contour beside a drawn one counts, and has a source of its own" {
  font: List<Glyph> = [
    [[], [on(1, 2), off(3, 7)]],
    [[off(13, 7), on(11, 2)], []],
    [[on(1, 2), off(3, 7)]],
  ]

  expect checked_copies(font, :in_place).grouping.groups == [[0], [1], [2]]

  found = checked_copies(font, each(:moved, :turned))
  expect found.grouping.groups == [[0, 1], [2]]
  expect found.recipes[1] == recipe_of(0, (10, 0), :forward, [(1, 1), (0, 0)])
}

test "a font with no glyphs has no copies" {
  expect find_copies([], each(Level.all))
    == Copies { grouping: Grouping { groups: [], group_of: [] }, recipes: [] }
}

// ---- Choosing and following recipes ----

test "a tie between turns goes to the lowest, even if that's backward" {
  font: List<Glyph> = [
    [[on(0, 0), on(20, 0), on(20, 10), on(0, 10)]],
    [[on(25, 0), on(5, 0), on(5, 10), on(25, 10)]],
    [[on(0, 0), on(10, 0), on(10, 20), on(0, 20)]],
  ]

  found = checked_copies(font, :turned)
  expect found.grouping.groups == [[0, 1, 2]]
  expect found.recipes[1] == recipe_of(0, (5, 0), :backward, [(0, 1)])
  expect found.recipes[2] == recipe_of(4, (0, 0), :backward, [(0, 0)])
}

test "a tie between sources goes to the lowest unused contour, and its lowest start" {
  (a, b, dot) = (on(0, 0), on(5, 5), on(9, 9))
  font: List<Glyph> = [[[a, b, a, b], [dot], [a, b, a, b]], [[dot], [b, a, b, a], [a, b, a, b]]]
  found = checked_copies(font, :in_place)
  expect found.grouping.groups == [[0, 1]]
  expect found.recipes[1] == recipe_of(0, (0, 0), :forward, [(1, 0), (0, 1), (2, 0)])
}

test "a refusal gives the wrong number of sources, or else the first source with a fault" {
  glyph: Glyph = [[on(0, 0)], [on(2147483647, 0), on(0, 0)]]
  (sources, expected): (List<(Int, Int)>, Misfit) = each(
    ([(1, 0), (5, 0)], :point_out_of_range(0)),
    ([(0, 0), (1, 0)], :point_out_of_range(1)),
    ([(0, 0), (1, 2)], :no_such_start(1)),
    ([(0, 0), (0, 9)], :contour_used_twice(1)),
    ([(5, 0)], :wrong_source_count),
  )

  expect follow_recipe(recipe_of(0, (1, 0), :forward, sources), glyph) fails misfit
    and misfit == expected
}

// ---- Labels ----

test "spaces of different widths are kept apart" {
  font: List<Glyph> = [[], [], [], []]
  labels: List<Label> = [[651], [1024], [651], [2048]]
  expected = Grouping { groups: [[0, 2], [1], [3]], group_of: [0, 1, 0, 2] }
  expect group_labeled_glyphs(font, labels) == expected
  expect group_glyphs(font).groups == [[0, 1, 2, 3]]

  level = each(Level.all)
  expect checked_copies(font, level, labels).grouping == expected
  expect checked_copies(font, level).grouping.groups == [[0, 1, 2, 3]]
}

test "both the outline and the label have to agree" {
  font: List<Glyph> = [
    [[on(0, 0), on(40, 0), on(0, 30)]],
    [[on(0, 0), on(40, 0), on(0, 30)]],
    [[on(0, 30), on(40, 0), on(0, 0)]],
    [[on(0, 0), on(40, 0), on(0, 31)]],
    [[on(40, 0), on(0, 30), on(0, 0)]],
  ]

  labels: List<Label> = [[500], [600], [600], [500], [500]]
  expect group_labeled_glyphs(font, labels).groups == [[0, 4], [1, 2], [3]]

  found = checked_copies(font, :in_place, labels)
  expect found.grouping.groups == [[0, 4], [1, 2], [3]]
  expect found.recipes[2] == recipe_of(0, (0, 0), :backward, [(0, 2)])
  expect found.recipes[4] == recipe_of(0, (0, 0), :forward, [(0, 1)])
}

test "a recipe starts from the kept glyph that has its own label" {
  font = four_triangles()
  labels: List<Label> = [[500], [600], [500], [600]]
  expect checked_copies(font, :moved, labels).grouping.groups == [[0], [1], [2], [3]]

  found = checked_copies(font, :turned, labels)
  expect found.grouping.groups == [[0, 2], [1, 3]]
  expect found.recipes[1] == recipe_of(0, (0, 0), :forward, [(0, 0)])
  expect found.recipes[2] == recipe_of(1, (50, 0), :backward, [(0, 0)])
  expect found.recipes[3] == recipe_of(5, (5, -100), :forward, [(0, 2)])
}

test "a label isn't mirrored with its glyph" {
  right: Glyph = [[on(1, 0), off(4, 0)]]
  left: Glyph = [[on(-1, 0), off(-4, 0)]]
  (low, high) = (Int.min_value(), Int.max_value())
  labels: List<Label> = [[5, low], [-5, low], [5, high], [5, low]]
  found = checked_copies([right, left, right, left], :turned, labels)
  expect found.grouping.groups == [[0, 3], [1], [2]]
  expect found.recipes[3] == recipe_of(1, (0, 0), :forward, [(0, 0)])
}

test "labels are equal when they have the same numbers in the same order" {
  font: List<Glyph> = List.filled(7, [[on(3, 4)]])
  labels: List<Label> = [[], [0], [0, 0], [1, 2], [2, 1], [1, 2], [4294967296]]
  expected: List<List<Int>> = [[0], [1], [2], [3, 5], [4], [6]]
  expect group_labeled_glyphs(font, labels).groups == expected
  expect checked_copies(font, each(Level.all), labels).grouping.groups == expected
}

test "one label for all leaves a ring and its solid as they were" {
  font = solid_and_two_rings()
  labels: List<Label> = List.filled(3, [90, -5])
  expect group_labeled_glyphs(font, labels).groups == [[0, 1, 2]]

  found = checked_copies(font, each(Level.all), labels)
  expect found.grouping.groups == [[0], [1, 2]]
  expect found.recipes[2] == recipe_of(0, (0, 0), :backward, [(1, 3), (0, 3)])
}

test "one label for all changes no group and no recipe" (label: Label, level: Level, seed: u32) {
  var rng = random.new(seed)
  outlines = List.filled_by(3, _ => symmetric_glyph(edit rng))
  font = List.filled_by(12, _ => random_copy(outlines[rng.below(3)], level, edit rng))
  labels = List.filled(font.size, label)
  expect group_labeled_glyphs(font, labels) == group_glyphs(font)
  expect find_labeled_copies(font, labels, level) == find_copies(font, level)
}

test "no glyphs and no labels give nothing" {
  nothing = Grouping { groups: [], group_of: [] }
  expect group_labeled_glyphs([], []) == nothing
  expect find_labeled_copies([], [], each(Level.all)) == Copies { grouping: nothing, recipes: [] }
}

test "too few or too many labels are refused" {
  (glyph_count, label_count) = each((2, 1), (2, 3), (2, 0), (0, 1))
  font = List.filled(glyph_count, Glyph())
  labels: List<Label> = List.filled(label_count, [500])
  refusal = WrongLabelCount { glyphs: glyph_count, labels: label_count }
  expect group_labeled_glyphs(font, labels) fails refusal
  expect find_labeled_copies(font, labels, each(Level.all)) fails refusal
}
