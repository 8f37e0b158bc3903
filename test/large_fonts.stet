// Times the package on a font of the largest size, and on fonts that are crafted to be slow. It
// fails if one of them isn't grouped as it should be, gets a wrong recipe, or takes too long.

import glyphdedup { Glyph, Level, Point }
import random
import ./timing {
  check_groups, copies_time_limit, has_bit, line, max_glyphs, merged_glyphs, on, ordinary_outlines,
  time_limit, timed,
}

data WrongRecipe { glyph: Int }

// Adds glyphs that repeat the outlines in turn, each stored in a way of its own.
fn with_repeats(outlines: [Glyph], size: Size, edit rng: random.Rng) -> List<Glyph> {
  var font = copy outlines
  while font.size < size {
    var glyph = copy outlines[font.size % outlines.size]
    for edit points in glyph {
      points.rotate_left(rng.below(points.size))
      if rng.below(2) == 0 { points.reverse() }
    }

    rng.shuffle(edit glyph)
    font.push(glyph)
  }

  font
}

// Adds glyphs that repeat the outlines in turn, each by a recipe of its own at this level.
fn with_recipes(outlines: [Glyph], size: Size, level: Level, edit rng: random.Rng) -> List<Glyph> {
  var font = copy outlines
  while font.size < size {
    kept = outlines[font.size % outlines.size]
    var sources = List.filled_by(kept.size, contour => {
      glyphdedup.Source { contour, start: rng.below(kept[contour].size) }
    })

    rng.shuffle(edit sources)
    recipe = glyphdedup.Recipe {
      turn: if level == :turned { rng.below(8) } else { 0 },
      offset: if level == :in_place { (0, 0) } else { (rng.below(2048), rng.below(2048)) },
      direction: if rng.below(2) == 0 { :forward } else { :backward },
      sources,
    }

    font.push(glyphdedup.follow_recipe(recipe, kept))
  }

  font
}

// Times both ways of grouping. No outline may be a copy of another at `level`.
fn time_font(
  name: Str,
  outlines: [Glyph],
  size: Size,
  edit rng: random.Rng,
  level: Level = :moved,
) {
  time_groups(name, outlines, size, edit rng)
  time_copies(name, outlines, size, level, edit rng)
}

fn time_groups(name: Str, outlines: [Glyph], size: Size, edit rng: random.Rng) {
  font = with_repeats(outlines, size, edit rng)
  grouping = timed(name, font, time_limit, () => glyphdedup.group_glyphs(font))
  check_groups(grouping.group_of, outlines.size)
}

fn time_copies(name: Str, outlines: [Glyph], size: Size, level: Level, edit rng: random.Rng) {
  font = with_recipes(outlines, size, level, edit rng)
  copies = timed(
    "{name}, finding {level.name} copies",
    font,
    copies_time_limit,
    () => glyphdedup.find_copies(font, level),
  )
  check_groups(copies.grouping.group_of, outlines.size)

  wrong = timed("{name}, following recipes", font, time_limit, () => {
    List.filled_by(size, index => index).first_where(index => {
      made = glyphdedup.follow_recipe(copies.recipes[index], font[index % outlines.size]) catch _ {
        return true
      }

      made != font[index]
    })
  })

  if wrong is some(glyph) { fail WrongRecipe { glyph } }
}

// Times a font of the largest size whose glyphs all differ, though only in one respect. They'd all
// collide if a fingerprint left that out.
fn time_alike(name: Str, edit rng: random.Rng, glyph_at: fn(Int) -> Glyph) {
  time_font("alike but for {name}", List.filled_by(max_glyphs, glyph_at), max_glyphs, edit rng)
}

fn main() {
  var rng = random.new(1)

  ordinary = ordinary_outlines(edit rng)
  time_font("ordinary", ordinary, max_glyphs, edit rng, :turned)

  time_font("all the same", ordinary[..1], max_glyphs, edit rng)

  time_alike("one point", edit rng, index => [List.filled(99, on(0, 0)) + [on(1, index)]])

  // A form's contours are sorted by size, so these are also first, second and last in the form.
  for place in 0..3 {
    time_alike("contour {place + 1} of 3", edit rng, index => {
      List.filled_by(3, at => line(20 + at) + [on(99, if at == place { index } else { 0 })])
    })
  }

  time_alike("their flags", edit rng, index => {
    [List.filled_by(32, at => Point { ..on(at, 0), on_curve: has_bit(index, at) })]
  })

  time_alike("the order of their points", edit rng, index => {
    var points = line(40)
    for bit in 0..16 {
      if has_bit(index, bit) { points.swap(2 * bit + 2, 2 * bit + 3) }
    }

    [points]
  })

  // Comparing each rotation with the best so far would take quadratic time on these.
  flat = List.filled(999_999, on(0, 0)) + [on(0, 1)]
  zigzag = List.filled_by(1_000_000, at => on(at % 2, 0))
  time_font("long and repetitive", [[flat], [zigzag]], 6, edit rng, :turned)

  // Here it's the best start so far that loses, each time after a long run of matches.
  dip = List.filled(999_999, on(0, 1)) + [on(0, 0)]
  time_font("long with a late least point", [[dip]], 6, edit rng)

  crowded: Glyph = List.filled_by(100_000, index => List.filled(9, on(0, 0)) + [on(1, index)])
  time_groups("many contours", [crowded], 6, edit rng)
  time_copies("many contours", [crowded], 2, :turned, edit rng)

  // A search for the lowest unused source would pass over all those that are used.
  time_font("many equal contours", [List.filled(500_000, line(2))], 4, edit rng)

  // These contours differ only in where they are, which a form mustn't lose as it moves the glyph.
  time_alike("where a contour is", edit rng, index => [line(20), [on(0, index)]])

  dots: List<Glyph> = List.filled_by(merged_glyphs, index => [[on(index, 0)]])
  time_font("merged, in many groups", dots, merged_glyphs, edit rng, :in_place)
  time_font("merged, in one group", dots[..1], merged_glyphs, edit rng)

  dashes: List<Glyph> = List.filled_by(merged_glyphs, index => [[on(0, 0), on(index, 0)]])
  time_copies("merged, of every length", dashes, merged_glyphs, :turned, edit rng)
}
