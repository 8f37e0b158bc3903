// What decides a glyph's group, and how to compare it.

import ./labeling { Label }
import ./shape { Glyph }

// What the glyphs of one group have in common. A form is only contours, written in a way that's the
// same for all the glyphs that match.
pub data Identity { form: Glyph, label: Label }

Identity is Ordered

// Comparisons are what colliding fingerprints cost. Make them all in these two, where claims can
// see them.
pub fn is_same_identity(a: Identity, b: Identity) -> Bool { a == b }

pub fn is_earlier_identity(a: Identity, b: Identity) -> Bool { a < b }
