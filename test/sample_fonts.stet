// The sizes of font that the scripts try, and the glyphs that they build them from.

import glyphdedup { Contour, Glyph, Point }
import random

pub const max_glyphs = 65_535  // The most that an OpenType font can have.

// A tool that merges fonts can pass more. It also takes this many to show up a search through all
// the glyphs so far, which adds only a fraction of a second to a single font.
pub const merged_glyphs = 1_500_000

pub fn on(x: Int, y: Int) -> Point { Point { x: i32(x), y: i32(y), on_curve: true } }

pub fn line(size: Size) -> Contour { List.filled_by(size, at => on(at, 0)) }

pub fn has_bit(number: Int, bit: Int) -> Bool { ((number >> bit) & 1) == 1 }

pub fn ordinary_outlines(edit rng: random.Rng) -> List<Glyph> {
  List.filled_by(
    max_glyphs / 2,
    _ => List.filled_by(1 + rng.below(9), _ => random_contour(edit rng)),
  )
}

// A walk along the axes and on diagonals, so that points often share an x, as they do in a font.
fn random_contour(edit rng: random.Rng) -> Contour {
  var points = Contour(), x = rng.below(2048), y = rng.below(2048)
  for _ in 0..4 + rng.below(33) {
    move = rng.below(3)
    if move != 0 { x += rng.below(401) - 200 }
    if move != 1 { y += rng.below(401) - 200 }
    points.push(Point { x: i32(x), y: i32(y), on_curve: move != 2 })
  }

  points
}
