// Times the package on a font of the largest size, and on fonts that are crafted to be slow. It
// fails if one of them isn't grouped as it should be, gets a wrong recipe, or takes too long.

import glyphdedup { Glyph, Level, Point }
import random
import ./sample_fonts { has_bit, line, max_glyphs, merged_glyphs, on, ordinary_outlines }
import ./timing { Trial, repeating, time_limit }

data WrongRecipe { glyph: Int }

// Adds glyphs that repeat the outlines in turn, each stored in a way of its own.
fn with_repeats(outlines: [Glyph], size: Size, edit rng: random.Rng) -> List<Glyph> {
  var font = copy outlines
  while font.size < size {
    var glyph = copy outlines[font.size % outlines.size]
    for edit points in glyph {
      points.rotate_left(rng.below(points.size))
      if rng.below(2) == 0 { points.reverse() }
    }

    rng.shuffle(edit glyph)
    font.push(glyph)
  }

  font
}

// Adds glyphs that repeat the outlines in turn, each by a recipe of its own at this level.
fn with_recipes(outlines: [Glyph], size: Size, level: Level, edit rng: random.Rng) -> List<Glyph> {
  var font = copy outlines
  while font.size < size {
    kept = outlines[font.size % outlines.size]
    var sources = List.filled_by(kept.size, contour => {
      glyphdedup.Source { contour, start: rng.below(kept[contour].size) }
    })

    rng.shuffle(edit sources)
    recipe = glyphdedup.Recipe {
      turn: if level == :turned { rng.below(8) } else { 0 },
      offset: if level == :in_place { (0, 0) } else { (rng.below(2048), rng.below(2048)) },
      direction: if rng.below(2) == 0 { :forward } else { :backward },
      sources,
    }

    font.push(glyphdedup.follow_recipe(recipe, kept))
  }

  font
}

// Builds a font from the outlines for each way of grouping. None may be a copy of another at
// `level`.
fn try_outlines(
  name: Str,
  outlines: [Glyph],
  size: Size,
  edit rng: random.Rng,
  level: Level = :moved,
) {
  try_repeats(name, outlines, size, edit rng)
  try_copies(name, outlines, size, level, edit rng)
}

fn try_repeats(name: Str, outlines: [Glyph], size: Size, edit rng: random.Rng) {
  font = with_repeats(outlines, size, edit rng)
  Trial { name, font, group_of: repeating(outlines.size, size) }.time_groups()
}

fn try_copies(name: Str, outlines: [Glyph], size: Size, level: Level, edit rng: random.Rng) {
  font = with_recipes(outlines, size, level, edit rng)
  trial = Trial { name, font, group_of: repeating(outlines.size, size) }
  recipes = trial.time_copies(level)

  wrong = trial.timed("following recipes", time_limit, () => {
    List.filled_by(size, index => index).first_where(index => {
      made = glyphdedup.follow_recipe(recipes[index], font[index % outlines.size]) catch _ {
        return true
      }

      made != font[index]
    })
  })

  if wrong is some(glyph) { fail WrongRecipe { glyph } }
}

// Times a font of the largest size whose glyphs all differ, though only in one respect. They'd all
// collide if a fingerprint left that out.
fn try_alike(name: Str, edit rng: random.Rng, glyph_at: fn(Int) -> Glyph) {
  try_outlines("alike but for {name}", List.filled_by(max_glyphs, glyph_at), max_glyphs, edit rng)
}

fn main() {
  var rng = random.new(1)

  ordinary = ordinary_outlines(edit rng)
  try_outlines("ordinary", ordinary, max_glyphs, edit rng, :turned)

  try_outlines("all the same", ordinary[..1], max_glyphs, edit rng)

  try_alike("one point", edit rng, index => [List.filled(99, on(0, 0)) + [on(1, index)]])

  // A form's contours are sorted by size, so these are also first, second and last in the form.
  for place in 0..3 {
    try_alike("contour {place + 1} of 3", edit rng, index => {
      List.filled_by(3, at => line(20 + at) + [on(99, if at == place { index } else { 0 })])
    })
  }

  try_alike("their flags", edit rng, index => {
    [List.filled_by(32, at => Point { ..on(at, 0), on_curve: has_bit(index, at) })]
  })

  try_alike("the order of their points", edit rng, index => {
    var points = line(40)
    for bit in 0..16 {
      if has_bit(index, bit) { points.swap(2 * bit + 2, 2 * bit + 3) }
    }

    [points]
  })

  // Comparing each rotation with the best so far would take quadratic time on these.
  flat = List.filled(999_999, on(0, 0)) + [on(0, 1)]
  zigzag = List.filled_by(1_000_000, at => on(at % 2, 0))
  try_outlines("long and repetitive", [[flat], [zigzag]], 6, edit rng, :turned)

  // Here it's the best start so far that loses, each time after a long run of matches.
  dip = List.filled(999_999, on(0, 1)) + [on(0, 0)]
  try_outlines("long with a late least point", [[dip]], 6, edit rng)

  crowded: Glyph = List.filled_by(100_000, index => List.filled(9, on(0, 0)) + [on(1, index)])
  try_repeats("many contours", [crowded], 6, edit rng)
  try_copies("many contours", [crowded], 2, :turned, edit rng)

  // A search for the lowest unused source would pass over all those that are used.
  try_outlines("many equal contours", [List.filled(500_000, line(2))], 4, edit rng)

  // These contours differ only in where they are, which a form mustn't lose as it moves the glyph.
  try_alike("where a contour is", edit rng, index => [line(20), [on(0, index)]])

  dots: List<Glyph> = List.filled_by(merged_glyphs, index => [[on(index, 0)]])
  try_outlines("merged, in many groups", dots, merged_glyphs, edit rng, :in_place)
  try_outlines("merged, in one group", dots[..1], merged_glyphs, edit rng)

  dashes: List<Glyph> = List.filled_by(merged_glyphs, index => [[on(0, 0), on(index, 0)]])
  try_copies("merged, of every length", dashes, merged_glyphs, :turned, edit rng)
}
