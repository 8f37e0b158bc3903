// Times the package in a tool that fixes its random bytes, on a font that's crafted against the key
// that they give. It fails if a call takes too long, or gives a wrong group or recipe.

import glyphdedup { Copies, Glyph, Grouping, Label, Level, Recipe, Source }
import random
import ./timing { copies_time_limit, max_glyphs, on, timed }

const known_key_time_limit = 5s

// Each row has two ends for one contour, and the fingerprint so far is the same after either.
const colliding_ends: [[(Int, Int); 2]; 16] = [
  [(378480376, -1868054795), (-804910830, 1859146951)],
  [(-1683167421, 793494317), (716269247, 1814941189)],
  [(1710292258, 680311040), (-934030257, 1753941384)],
  [(771383423, 205216845), (-683240824, -217466734)],
  [(-724910842, 1603860892), (-2098595711, -1066526138)],
  [(1862716425, 522942415), (-593720754, 358339547)],
  [(1380340654, -1896886441), (206275980, -627520662)],
  [(2018452960, -1397687486), (-792652735, 1561266843)],
  [(-343951352, 2125683542), (28621449, 661385669)],
  [(-306481784, 1166544397), (-698426766, -700948038)],
  [(1530638422, 1014354275), (1523088901, 912556583)],
  [(-178785712, -518353510), (1069820236, 1937136439)],
  [(1112695540, -840532894), (-1107785031, -1975486891)],
  [(1783038592, -822939379), (1490121627, 2043775215)],
  [(-321467677, 319828973), (240903208, -185323734)],
  [(-1360032246, -220621735), (-575104380, -1035905305)],
]

data WrongFingerprint { glyph: Int, found: u64 }
data WrongAnswer { font: Text }

// Answers each request with 0, 1, 2 and so on.
type FixedRandom {}

FixedRandom is Random {
  fn below(self, _n: Int) -> Int { 0 }

  fn bytes(self, n: Int) -> List<u8> { List.filled_by(n, at => u8.wrap(at)) }
}

fn crafted_glyph(index: Int) -> Glyph {
  List.filled_by(16, contour => {
    (x, y) = colliding_ends[contour][(index >> contour) & 1]
    [on(i32.min_value() + contour, 0), on(x, y)]
  })
}

// Without this, the times below might not be for a font that collides.
fn check_fingerprints(font: [Glyph]) {
  key = glyphdedup.new_run_key()
  for index, glyph in font {
    found = glyphdedup.glyph_fingerprint(key, glyph)
    if found != 296840781921580758 { fail WrongFingerprint { glyph: index, found } }
  }
}

// The grouping in which each glyph is in the group that's given for it.
fn grouping_of(group_of: [Int]) -> Grouping {
  var groups = List<List<Int>>()
  for index, number in group_of {
    if number == groups.size { groups.push([]) }
    groups[number].push(index)
  }

  Grouping { groups, group_of }
}

fn recipe_in_place(source_at: fn(Int) -> Source) -> Recipe {
  Recipe { turn: 0, offset: (0, 0), direction: :forward, sources: List.filled_by(16, source_at) }
}

// A glyph that isn't the first of its group has to be that one with its contours and points
// flipped.
fn copies_of(grouping: Grouping) -> Copies {
  unchanged = recipe_in_place(at => Source { contour: at, start: 0 })
  flipped = recipe_in_place(at => Source { contour: 15 - at, start: 1 })
  recipes = List.filled_by(grouping.group_of.size, index => {
    if grouping.groups[grouping.group_of[index]][0] == index { unchanged } else { flipped }
  })

  Copies { grouping, recipes }
}

fn time_font(name: Str, font: [Glyph], group_of: [Int], labels: [Label]? = none) {
  expected = grouping_of(group_of)
  grouping = timed(name, font, known_key_time_limit, () => {
    given = labels else return glyphdedup.group_glyphs(font)
    glyphdedup.group_labeled_glyphs(font, given) catch _ { panic("each glyph has a label") }
  })

  if grouping != expected { fail WrongAnswer { font: name } }

  for level in Level.all {
    // Trying 16 poses takes seconds as a script is built, under any key.
    limit = if level == :turned { copies_time_limit } else { known_key_time_limit }
    copies = timed("{name}, finding {level.name} copies", font, limit, () => {
      given = labels else return glyphdedup.find_copies(font, level)
      glyphdedup.find_labeled_copies(font, given, level) catch _ { panic("each glyph has a label") }
    })

    if copies != copies_of(expected) { fail WrongAnswer { font: name } }
  }
}

fn time_different_glyphs() {
  var font = List.filled_by(max_glyphs, crafted_glyph)
  check_fingerprints(font)

  alone = List.filled_by(max_glyphs, index => index)
  time_font("all different", font, alone)
  time_font("with one label", font, alone, List.filled(max_glyphs, [500].list()))

  font.sort()
  time_font("sorted", font, alone)

  font.reverse()
  time_font("sorted backward", font, alone)

  var rng = random.new(1)
  rng.shuffle(edit font)
  time_font("shuffled", font, alone)
}

fn time_repeated_glyphs() {
  half = max_glyphs / 2
  originals = List.filled_by(half, crafted_glyph)
  font = originals + originals.map(glyph => glyph.reversed().map(points => points.reversed()))
  time_font("each glyph twice", font, List.filled_by(font.size, index => index % half))

  // The second of each odd pair has another label, and so a group of its own.
  var labels: List<Label> = List.filled(half, [500]), group_of = List.filled_by(half, pair => pair)
  for pair in 0..half {
    labels.push([500 + pair % 2])
    group_of.push(if pair % 2 == 0 { pair } else { half + pair / 2 })
  }

  time_font("each glyph twice, with two labels", font, group_of, labels)
}

fn main() {
  with Random = FixedRandom {} {
    time_different_glyphs()
    time_repeated_glyphs()
  }
}
