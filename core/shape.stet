// The points, contours and glyphs that a font tool passes.
//
// A function that only reads a contour takes it as `[Point]`. The two that are handed a caller's
// own glyph take it as `[Contour]`, as the public calls do, since a `Glyph` would be a second list.

// Points are ordered by x and then by y, and an off-curve point comes before an on-curve one.
pub data Point { x: i32, y: i32, on_curve: Bool }

Point is Ordered

pub type Contour = List<Point>

pub type Glyph = List<Contour>
