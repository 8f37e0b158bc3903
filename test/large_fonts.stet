// Times the package on a font of the largest size, and on fonts that are crafted to be slow. It
// fails if one of them isn't grouped as it should be, or takes too long.

import glyphdedup { Contour, Glyph, Point }
import random

const max_glyphs = 65_535  // The most that an OpenType font can have.

// Each font takes under a second, and would take minutes if any step were quadratic.
const time_limit = 30s

data WrongGroups { expected: Int, found: Int }
data TooSlow { elapsed: Duration }

fn on(x: Int, y: Int) -> Point { Point { x: i32(x), y: i32(y), on_curve: true } }

// A walk along the axes and on diagonals, so that points often share an x, as they do in a font.
fn random_contour(edit rng: random.Rng) -> Contour {
  var points = Contour(), x = rng.below(2048), y = rng.below(2048)
  for _ in 0..4 + rng.below(33) {
    move = rng.below(3)
    if move != 0 { x += rng.below(401) - 200 }
    if move != 1 { y += rng.below(401) - 200 }
    points.push(Point { x: i32(x), y: i32(y), on_curve: move != 2 })
  }

  points
}

// Adds glyphs that repeat the outlines in turn, each stored in a way of its own.
fn with_copies(outlines: [Glyph], size: Size, edit rng: random.Rng) -> List<Glyph> {
  var font = copy outlines
  while font.size < size {
    var glyph = copy outlines[font.size % outlines.size]
    for edit points in glyph {
      points.rotate_left(rng.below(points.size))
      if rng.below(2) == 0 { points.reverse() }
    }

    rng.shuffle(edit glyph)
    font.push(glyph)
  }

  font
}

fn time_font(name: Str, outlines: [Glyph], size: Size, edit rng: random.Rng) {
  font = with_copies(outlines, size, edit rng)
  start = Clock.monotonic()
  grouping = glyphdedup.group_glyphs(font)
  elapsed = Clock.monotonic() - start

  for index, found in grouping.group_of {
    if found != index % outlines.size {
      fail WrongGroups { expected: index % outlines.size, found }
    }
  }

  points = font.sum(glyph => glyph.sum(contour => contour.size))
  Console.print("{name}: {size} glyphs, {points} points, {elapsed.ms()} ms")
  if elapsed > time_limit { fail TooSlow { elapsed } }
}

fn main() {
  var rng = random.new(1)

  ordinary = List.filled_by(
    max_glyphs / 2,
    _ => List.filled_by(1 + rng.below(9), _ => random_contour(edit rng)),
  )
  time_font("ordinary", ordinary, max_glyphs, edit rng)

  alike: List<Glyph> =
    List.filled_by(max_glyphs, index => [List.filled(99, on(0, 0)) + [on(1, index)]])
  time_font("alike but for one point", alike, max_glyphs, edit rng)

  // Comparing each rotation with the best so far would take quadratic time on these.
  flat = List.filled(999_999, on(0, 0)) + [on(0, 1)]
  zigzag = List.filled_by(1_000_000, at => on(at % 2, 0))
  time_font("long and repetitive", [[flat], [zigzag]], 6, edit rng)

  crowded: Glyph = List.filled_by(100_000, index => List.filled(9, on(0, 0)) + [on(1, index)])
  time_font("many contours", [crowded], 6, edit rng)
}
