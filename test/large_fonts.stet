// Times the package on a font of the largest size, and on fonts that are crafted to be slow. It
// fails if one of them isn't grouped as it should be, gets a wrong recipe, or takes too long.

import glyphdedup { Contour, Glyph, Label, Level, Point }
import random
import tasks

const max_glyphs = 65_535  // The most that an OpenType font can have.

// A tool that merges fonts can pass more. It also takes this many to show up a search through all
// the glyphs so far, which adds only a fraction of a second to a single font.
const merged_glyphs = 1_500_000

// Each font takes under a second, and would take far longer if any step were quadratic. This counts
// processor time, so that a busy machine doesn't fail the script.
const time_limit = 10s

// Finding turned copies puts each glyph in 16 poses, and takes up to 5 s as a script is built.
const copies_time_limit = 30s

data WrongGroups { expected: Int, found: Int }
data WrongRecipe { glyph: Int }

fn on(x: Int, y: Int) -> Point { Point { x: i32(x), y: i32(y), on_curve: true } }

// A walk along the axes and on diagonals, so that points often share an x, as they do in a font.
fn random_contour(edit rng: random.Rng) -> Contour {
  var points = Contour(), x = rng.below(2048), y = rng.below(2048)
  for _ in 0..4 + rng.below(33) {
    move = rng.below(3)
    if move != 0 { x += rng.below(401) - 200 }
    if move != 1 { y += rng.below(401) - 200 }
    points.push(Point { x: i32(x), y: i32(y), on_curve: move != 2 })
  }

  points
}

// Adds glyphs that repeat the outlines in turn, each stored in a way of its own.
fn with_copies(outlines: [Glyph], size: Size, edit rng: random.Rng) -> List<Glyph> {
  var font = copy outlines
  while font.size < size {
    var glyph = copy outlines[font.size % outlines.size]
    for edit points in glyph {
      points.rotate_left(rng.below(points.size))
      if rng.below(2) == 0 { points.reverse() }
    }

    rng.shuffle(edit glyph)
    font.push(glyph)
  }

  font
}

// Adds glyphs that repeat the outlines in turn, each by a recipe of its own at this level.
fn with_recipes(outlines: [Glyph], size: Size, level: Level, edit rng: random.Rng) -> List<Glyph> {
  var font = copy outlines
  while font.size < size {
    kept = outlines[font.size % outlines.size]
    var sources = List.filled_by(kept.size, contour => {
      glyphdedup.Source { contour, start: rng.below(kept[contour].size) }
    })

    rng.shuffle(edit sources)
    recipe = glyphdedup.Recipe {
      turn: if level == :turned { rng.below(8) } else { 0 },
      offset: if level == :in_place { (0, 0) } else { (rng.below(2048), rng.below(2048)) },
      direction: if rng.below(2) == 0 { :forward } else { :backward },
      sources,
    }

    font.push(glyphdedup.follow_recipe(recipe, kept))
  }

  font
}

fn timed<T: Owned + Copy>(name: Str, font: [Glyph], limit: Duration, work: fn() -> T) -> T {
  start = Clock.monotonic()
  answer = tasks.isolated(tasks.Limits { cpu: :total(limit) }, work) catch report {
    Log.line("{name}: stopped")
    fail report
  }

  elapsed = Clock.monotonic() - start
  points = font.sum(glyph => glyph.sum(contour => contour.size))
  Console.print("{name}: {font.size} glyphs, {points} points, {elapsed.ms()} ms")
  answer
}

fn check_groups(group_of: [Int], outline_count: Size) {
  for index, found in group_of {
    if found != index % outline_count {
      fail WrongGroups { expected: index % outline_count, found }
    }
  }
}

// Times both ways of grouping. No outline may be a copy of another at `level`.
fn time_font(
  name: Str,
  outlines: [Glyph],
  size: Size,
  edit rng: random.Rng,
  level: Level = :moved,
) {
  time_groups(name, outlines, size, edit rng)
  time_copies(name, outlines, size, level, edit rng)
}

fn time_groups(name: Str, outlines: [Glyph], size: Size, edit rng: random.Rng) {
  font = with_copies(outlines, size, edit rng)
  grouping = timed(name, font, time_limit, () => glyphdedup.group_glyphs(font))
  check_groups(grouping.group_of, outlines.size)
}

fn time_copies(name: Str, outlines: [Glyph], size: Size, level: Level, edit rng: random.Rng) {
  font = with_recipes(outlines, size, level, edit rng)
  copies = timed(
    "{name}, finding {level.name} copies",
    font,
    copies_time_limit,
    () => glyphdedup.find_copies(font, level),
  )
  check_groups(copies.grouping.group_of, outlines.size)

  wrong = timed("{name}, following recipes", font, time_limit, () => {
    List.filled_by(size, index => index).first_where(index => {
      made = glyphdedup.follow_recipe(copies.recipes[index], font[index % outlines.size]) catch _ {
        return true
      }

      made != font[index]
    })
  })

  if wrong is some(glyph) { fail WrongRecipe { glyph } }
}

// Times a font of the largest size whose glyphs all differ, though only in one respect. They'd all
// share a bucket if a fingerprint left that out.
fn time_alike(name: Str, edit rng: random.Rng, glyph_at: fn(Int) -> Glyph) {
  time_font("alike but for {name}", List.filled_by(max_glyphs, glyph_at), max_glyphs, edit rng)
}

// Times both calls that take labels, on a font that repeats `count` different labeled glyphs.
fn time_labels(name: Str, count: Size, size: Size, labeled_at: fn(Int) -> (Glyph, Label)) {
  var font = List<Glyph>(), labels = List<Label>()
  for index in 0..size {
    (glyph, label) = labeled_at(index % count)
    font.push(glyph)
    labels.push(label)
  }

  grouping = timed(name, font, time_limit, () => {
    glyphdedup.group_labeled_glyphs(font, labels) catch _ { panic("each glyph has a label") }
  })

  check_groups(grouping.group_of, count)

  copies = timed("{name}, finding moved copies", font, copies_time_limit, () => {
    glyphdedup.find_labeled_copies(font, labels, :moved) catch _ { panic("each glyph has a label") }
  })

  check_groups(copies.grouping.group_of, count)
}

fn line(size: Size) -> Contour { List.filled_by(size, at => on(at, 0)) }

fn has_bit(number: Int, bit: Int) -> Bool { ((number >> bit) & 1) == 1 }

fn main() {
  var rng = random.new(1)

  ordinary = List.filled_by(
    max_glyphs / 2,
    _ => List.filled_by(1 + rng.below(9), _ => random_contour(edit rng)),
  )
  time_font("ordinary", ordinary, max_glyphs, edit rng, :turned)

  time_font("all the same", ordinary[..1], max_glyphs, edit rng)

  time_alike("one point", edit rng, index => [List.filled(99, on(0, 0)) + [on(1, index)]])

  // A form's contours are sorted by size, so these are also first, second and last in the form.
  for place in 0..3 {
    time_alike("contour {place + 1} of 3", edit rng, index => {
      List.filled_by(3, at => line(20 + at) + [on(99, if at == place { index } else { 0 })])
    })
  }

  time_alike("their flags", edit rng, index => {
    [List.filled_by(32, at => Point { ..on(at, 0), on_curve: has_bit(index, at) })]
  })

  time_alike("the order of their points", edit rng, index => {
    var points = line(40)
    for bit in 0..16 {
      if has_bit(index, bit) { points.swap(2 * bit + 2, 2 * bit + 3) }
    }

    [points]
  })

  // Comparing each rotation with the best so far would take quadratic time on these.
  flat = List.filled(999_999, on(0, 0)) + [on(0, 1)]
  zigzag = List.filled_by(1_000_000, at => on(at % 2, 0))
  time_font("long and repetitive", [[flat], [zigzag]], 6, edit rng, :turned)

  // Here it's the best start so far that loses, each time after a long run of matches.
  dip = List.filled(999_999, on(0, 1)) + [on(0, 0)]
  time_font("long with a late least point", [[dip]], 6, edit rng)

  crowded: Glyph = List.filled_by(100_000, index => List.filled(9, on(0, 0)) + [on(1, index)])
  time_groups("many contours", [crowded], 6, edit rng)
  time_copies("many contours", [crowded], 2, :turned, edit rng)

  // A search for the lowest unused source would pass over all those that are used.
  time_font("many equal contours", [List.filled(500_000, line(2))], 4, edit rng)

  // These contours differ only in where they are, which a form mustn't lose as it moves the glyph.
  time_alike("where a contour is", edit rng, index => [line(20), [on(0, index)]])

  dots: List<Glyph> = List.filled_by(merged_glyphs, index => [[on(index, 0)]])
  time_font("merged, in many groups", dots, merged_glyphs, edit rng, :in_place)
  time_font("merged, in one group", dots[..1], merged_glyphs, edit rng)

  dashes: List<Glyph> = List.filled_by(merged_glyphs, index => [[on(0, 0), on(index, 0)]])
  time_copies("merged, of every length", dashes, merged_glyphs, :turned, edit rng)

  time_labels(
    "ordinary, with widths",
    ordinary.size,
    max_glyphs,
    index => (ordinary[index], [500 + index % 13]),
  )

  // These would share a bucket if a fingerprint left out the outline, or any part of the label.
  time_labels(
    "merged, with one label",
    merged_glyphs,
    merged_glyphs,
    index => (dashes[index], [500]),
  )
  time_labels(
    "merged, alike but for a label's high bits",
    merged_glyphs,
    merged_glyphs,
    index => ([], [index << 32]),
  )
  time_labels("alike but for a label's last number", max_glyphs, max_glyphs, index => {
    ([line(20)], List.filled(99, 0) + [index])
  })

  time_labels("alike but for the order of a label", max_glyphs, max_glyphs, index => {
    ([line(20)], List.filled_by(32, at => if has_bit(index, at / 2) { at ^ 1 } else { at }))
  })

  time_labels("long labels", 3, 6, index => ([], List.filled(999_999, 0) + [index]))
}
