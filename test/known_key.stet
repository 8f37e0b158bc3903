// Times the package in a tool that fixes its random bytes, on a font that's crafted against the key
// that they give. It fails if a call takes too long, or gives a wrong group or recipe.

import glyphdedup { Glyph, Label, Level, Recipe, Source }
import random
import ./sample_fonts { max_glyphs, on }
import ./timing { Trial, copies_time_limit, repeating }

const known_key_time_limit = 5s

// Each row has two ends for one contour, and the fingerprint so far is the same after either.
const colliding_ends: [[(Int, Int); 2]; 16] = [
  [(378480376, -1868054795), (-804910830, 1859146951)],
  [(-1683167421, 793494317), (716269247, 1814941189)],
  [(1710292258, 680311040), (-934030257, 1753941384)],
  [(771383423, 205216845), (-683240824, -217466734)],
  [(-724910842, 1603860892), (-2098595711, -1066526138)],
  [(1862716425, 522942415), (-593720754, 358339547)],
  [(1380340654, -1896886441), (206275980, -627520662)],
  [(2018452960, -1397687486), (-792652735, 1561266843)],
  [(-343951352, 2125683542), (28621449, 661385669)],
  [(-306481784, 1166544397), (-698426766, -700948038)],
  [(1530638422, 1014354275), (1523088901, 912556583)],
  [(-178785712, -518353510), (1069820236, 1937136439)],
  [(1112695540, -840532894), (-1107785031, -1975486891)],
  [(1783038592, -822939379), (1490121627, 2043775215)],
  [(-321467677, 319828973), (240903208, -185323734)],
  [(-1360032246, -220621735), (-575104380, -1035905305)],
]

data WrongFingerprint { glyph: Int, found: u64 }
data WrongRecipes { font: Text }

// Answers each request with 0, 1, 2 and so on.
type FixedRandom {}

FixedRandom is Random {
  fn below(self, _n: Int) -> Int { 0 }

  fn bytes(self, n: Int) -> List<u8> { List.filled_by(n, at => u8.wrap(at)) }
}

fn crafted_glyph(index: Int) -> Glyph {
  List.filled_by(16, contour => {
    (x, y) = colliding_ends[contour][(index >> contour) & 1]
    [on(i32.min_value() + contour, 0), on(x, y)]
  })
}

// Without this, the times below might not be for a font that collides.
fn check_fingerprints(font: [Glyph]) {
  key = glyphdedup.new_run_key()
  for index, glyph in font {
    found = glyphdedup.glyph_fingerprint(key, glyph)
    if found != 296840781921580758 { fail WrongFingerprint { glyph: index, found } }
  }
}

fn recipe_in_place(source_at: fn(Int) -> Source) -> Recipe {
  Recipe { turn: 0, offset: (0, 0), direction: :forward, sources: List.filled_by(16, source_at) }
}

// A glyph that isn't the first of its group has to be that one with its contours and points
// flipped.
fn expected_recipes(group_of: [Int]) -> List<Recipe> {
  unchanged = recipe_in_place(at => Source { contour: at, start: 0 })
  flipped = recipe_in_place(at => Source { contour: 15 - at, start: 1 })
  var seen = Set<Int>(), recipes = List<Recipe>()
  for number in group_of {
    recipes.push(if seen.has(number) { flipped } else { unchanged })
    seen.add(number)
  }

  recipes
}

fn try_every_level(trial: Trial) {
  trial.time_groups(known_key_time_limit)

  expected = expected_recipes(trial.group_of)
  for level in Level.all {
    // Trying 16 poses takes seconds as a script is built, under any key.
    limit = if level == :turned { copies_time_limit } else { known_key_time_limit }
    if trial.time_copies(level, limit) != expected { fail WrongRecipes { font: trial.name } }
  }
}

fn try_different_glyphs() {
  var font = List.filled_by(max_glyphs, crafted_glyph)
  check_fingerprints(font)

  alone = List.filled_by(max_glyphs, index => index)
  try_every_level(Trial { name: "all different", font, group_of: alone })

  labels: List<Label> = List.filled(max_glyphs, [500])
  try_every_level(Trial { name: "with one label", font, labels: labels[..], group_of: alone })

  font.sort()
  try_every_level(Trial { name: "sorted", font, group_of: alone })

  font.reverse()
  try_every_level(Trial { name: "sorted backward", font, group_of: alone })

  var rng = random.new(1)
  rng.shuffle(edit font)
  try_every_level(Trial { name: "shuffled", font, group_of: alone })
}

fn try_repeated_glyphs() {
  half = max_glyphs / 2
  originals = List.filled_by(half, crafted_glyph)
  font = originals + originals.map(glyph => glyph.reversed().map(points => points.reversed()))
  try_every_level(Trial { name: "each glyph twice", font, group_of: repeating(half, font.size) })

  // The second of each odd pair has another label, and so a group of its own.
  var labels: List<Label> = List.filled(half, [500]), group_of = List.filled_by(half, pair => pair)
  for pair in 0..half {
    labels.push([500 + pair % 2])
    group_of.push(if pair % 2 == 0 { pair } else { half + pair / 2 })
  }

  try_every_level(Trial {
    name: "each glyph twice, with two labels",
    font,
    labels: labels[..],
    group_of,
  })
}

fn main() {
  with Random = FixedRandom {} {
    try_different_glyphs()
    try_repeated_glyphs()
  }
}
