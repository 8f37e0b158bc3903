import random
import ./core/model { plain_groups, spellings }
import ./core/samples { off, on, restarted, scrambled }

test "all the spellings of a contour have one fingerprint" (points: Contour) {
  key = new_run_key()
  expected = contour_fingerprint(key, points)
  for spelling in spellings(points) { expect contour_fingerprint(key, spelling) == expected }
  expect contour_fingerprint(key, points + [off(0, 0)]) != expected
}

test "how a glyph is stored doesn't change its fingerprint" (glyph: Glyph, seed: u32) {
  var rng = random.new(seed)
  key = new_run_key()
  expected = glyph_fingerprint(key, glyph)
  expect glyph_fingerprint(key, scrambled(glyph, edit rng)) == expected
  expect glyph_fingerprint(key, glyph + [[on(0, 0)]]) != expected
}

// The expected values came from another implementation of SipHash-1-3.
test "a fingerprint is the SipHash of the canonical form, under the bytes that were drawn" {
  Random.bytes.answer_next(List.filled_by(16, at => u8(at)))
  key = new_run_key()
  arch: Contour = [off(50, 90), on(-5, 0), on(100, 0)]
  expect contour_fingerprint(key, arch) == 0xdb45_9fbb_f3ee_69a5
  expect glyph_fingerprint(key, [arch, [], [off(7, 7)]]) == 0x35a7_e22c_5dff_8ace
}

fn square(left: i32, side: i32) -> Contour {
  [on(left, left), on(left, left + side), on(left + side, left + side), on(left + side, left)]
}

test "glyphs that are stored differently are merged, and the others aren't" {
  outer = square(0, 90)
  inner = square(30, 30).reversed()
  grouping = group_glyphs([
    [outer, inner],
    [outer],
    [],
    [restarted(inner, 3).reversed(), restarted(outer, 1).reversed()],
    [],
    [restarted(outer, 2)],
  ])

  expect grouping.groups == [[0, 3], [1, 5], [2, 4]]
  expect grouping.group_of == [0, 1, 2, 0, 2, 1]
}

test "a font with no glyphs has no groups" {
  expect group_glyphs([]) == Grouping { groups: [], group_of: [] }
}

test "a glyph isn't merged with one that's nearly the same" {
  box = square(0, 9)
  near: Glyph = each(
    [square(1, 9)],                      // It's moved.
    [[box[0], box[2], box[1], box[3]]],  // The same points are joined differently.
    [[off(0, 0), box[1], box[2], box[3]]],
    [box + [box[0]]],
    [box + box],
    [box, box],
    [box, []],
    [copy box[..2], copy box[2..]],
  )

  expect group_glyphs([[box], near]).groups == [[0], [1]]
}

test "coordinates at the ends of their range are told apart" {
  (low, high) = (i32.min_value(), i32.max_value())
  wide = [on(low, high), on(high, low), on(high, high)].list()
  other = [on(low, low), on(high, low), on(high, high)].list()
  expect group_glyphs([[wide], [other], [wide.reversed()]]).groups == [[0, 2], [1]]
}

// The owner chose to keep this. Those who care about holes have `find_copies`.
test "reversing only a glyph's inner contour doesn't keep it out of the group" {
  ring: Glyph = [square(0, 90), square(30, 30).reversed()]
  solid: Glyph = [square(0, 90), square(30, 30)]
  expect group_glyphs([ring, solid]).groups == [[0, 1]]
}

test "a font is grouped as the model groups it" (
  outlines: List<Glyph>,
  picks: List<u8>,
  seed: u32,
) {
  var rng = random.new(seed), glyphs = copy outlines
  for pick in picks {
    if not outlines.is_empty() {
      glyphs.push(scrambled(outlines[Int(pick) % outlines.size], edit rng))
    }
  }

  rng.shuffle(edit glyphs)
  grouping = group_glyphs(glyphs)
  expect grouping.groups == plain_groups(glyphs)
  expect grouping.group_of.size == glyphs.size
  for glyph, number in grouping.group_of { expect grouping.groups[number].has(glyph) }
}

test "each call draws a key of its own" {
  _ = group_glyphs([[square(0, 9)]])
  _ = group_glyphs([[square(0, 9)]])
  expect Random.bytes.calls.size == 2
}
