// Finds the glyphs of a font that have the same outline.

pub module

must be proved
must not panic
must terminate

import ./core/contour
import ./core/order
import ./core/outline

// Has the fields `x: i32`, `y: i32` and `on_curve: Bool`.
pub type Point = order.Point

// A closed loop, whose last point is joined to its first.
pub type Contour = List<Point>

pub type Glyph = List<Contour>

// Returns the same loop of points, with the start and the direction that put it first in order.
pub fn canonical_contour(points: [Point]) -> Contour {
  claim result == contour.canonical(points)

  contour.canonicalize(points)
}

// Returns the glyph's canonical contours in order, the shortest first.
//
// Careful: this is for comparing and not for drawing. It forgets which way each contour ran, which
// is how a font marks a hole.
pub fn canonical_glyph(glyph: [Contour]) -> Glyph {
  claim outline.is_form_of(result, glyph)

  outline.canonicalize(glyph)
}
