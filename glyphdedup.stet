// Finds the glyphs of a font that have the same outline.

pub module

must be proved
must not panic
must terminate

import ./core/order

pub type Point = order.Point
