// What the scripts that time the package have in common.

import glyphdedup { Contour, Glyph, Point }
import random
import tasks

pub const max_glyphs = 65_535  // The most that an OpenType font can have.

// A tool that merges fonts can pass more. It also takes this many to show up a search through all
// the glyphs so far, which adds only a fraction of a second to a single font.
pub const merged_glyphs = 1_500_000

// Each font takes under a second, and would take far longer if any step were quadratic. This counts
// processor time, so that a busy machine doesn't fail the script.
pub const time_limit = 10s

// Finding turned copies puts each glyph in 16 poses, and takes up to 5 s as a script is built.
pub const copies_time_limit = 30s

pub data WrongGroups { expected: Int, found: Int }

pub fn on(x: Int, y: Int) -> Point { Point { x: i32(x), y: i32(y), on_curve: true } }

// A walk along the axes and on diagonals, so that points often share an x, as they do in a font.
fn random_contour(edit rng: random.Rng) -> Contour {
  var points = Contour(), x = rng.below(2048), y = rng.below(2048)
  for _ in 0..4 + rng.below(33) {
    move = rng.below(3)
    if move != 0 { x += rng.below(401) - 200 }
    if move != 1 { y += rng.below(401) - 200 }
    points.push(Point { x: i32(x), y: i32(y), on_curve: move != 2 })
  }

  points
}

pub fn ordinary_outlines(edit rng: random.Rng) -> List<Glyph> {
  List.filled_by(
    max_glyphs / 2,
    _ => List.filled_by(1 + rng.below(9), _ => random_contour(edit rng)),
  )
}

pub fn timed<T: Owned + Copy>(name: Str, font: [Glyph], limit: Duration, work: fn() -> T) -> T {
  start = Clock.monotonic()
  answer = tasks.isolated(tasks.Limits { cpu: :total(limit) }, work) catch report {
    Log.line("{name}: stopped")
    fail report
  }

  elapsed = Clock.monotonic() - start
  points = font.sum(glyph => glyph.sum(contour => contour.size))
  Console.print("{name}: {font.size} glyphs, {points} points, {elapsed.ms()} ms")
  answer
}

pub fn check_groups(group_of: [Int], outline_count: Size) {
  for index, found in group_of {
    if found != index % outline_count {
      fail WrongGroups { expected: index % outline_count, found }
    }
  }
}

pub fn line(size: Size) -> Contour { List.filled_by(size, at => on(at, 0)) }

pub fn has_bit(number: Int, bit: Int) -> Bool { ((number >> bit) & 1) == 1 }
