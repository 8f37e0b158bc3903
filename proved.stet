// The rules in NOTES.md that compare several calls, stated on the functions that users call.

must be proved

import ./glyphdedup { Contour, Point, RunKey, canonical_contour, canonical_glyph }
import ./core/contour { canonical_decides_loop, same_loop }
import ./core/fingerprint { only_siphash_can_collide, siphash_collides }
import ./core/outline { form_decides_outline, same_outline }
import ./core/rotation { rotated }

pub proof fn start_and_direction_are_ignored(points: [Point], start: Int, other: [Point]) {
  require 0 <= start <= points.size
  require other == points[start..] + points[..start] or other == points.reversed()
  claim canonical_contour(other) == canonical_contour(points)

  prove other == rotated(points, start) or other == rotated(points.reversed(), 0)

  canonical_decides_loop(points, other)
}

pub proof fn canonical_contour_is_unchanged(points: [Point]) {
  claim canonical_contour(canonical_contour(points)) == canonical_contour(points)

  canonical_decides_loop(points, canonical_contour(points))
}

pub proof fn canonical_contour_keeps_the_loop(points: [Point]) {
  claim same_loop(points, canonical_contour(points))
}

// This doesn't use `same_loop`, so it would catch a slip in what that means.
pub proof fn canonical_contour_keeps_every_point(points: [Point]) {
  claim is_permutation(canonical_contour(points), points)
}

pub proof fn only_the_same_loop_has_the_same_form(a: [Point], b: [Point]) {
  claim (canonical_contour(a) == canonical_contour(b)) == same_loop(a, b)

  canonical_decides_loop(a, b)
}

pub proof fn only_the_same_outline_has_the_same_form(a: [Contour], b: [Contour]) {
  claim (canonical_glyph(a) == canonical_glyph(b)) == same_outline(a, b)

  form_decides_outline(a, canonical_glyph(a), b, canonical_glyph(b))
}

pub proof fn same_loop_has_the_same_fingerprint(key: RunKey, a: [Point], b: [Point]) {
  require same_loop(a, b)
  claim glyphdedup.contour_fingerprint(key, a) == glyphdedup.contour_fingerprint(key, b)

  canonical_decides_loop(a, b)
}

pub proof fn same_outline_has_the_same_fingerprint(key: RunKey, a: [Contour], b: [Contour]) {
  require same_outline(a, b)
  claim glyphdedup.glyph_fingerprint(key, a) == glyphdedup.glyph_fingerprint(key, b)

  only_the_same_outline_has_the_same_form(a, b)
}

// No font can give two outlines one fingerprint by exploiting the way that they're fed to SipHash.
pub proof fn different_outlines_collide_only_if_siphash_does(
  key: RunKey,
  a: [Contour],
  b: [Contour],
) {
  require not same_outline(a, b)
  require glyphdedup.glyph_fingerprint(key, a) == glyphdedup.glyph_fingerprint(key, b)
  claim siphash_collides(key, canonical_glyph(a), canonical_glyph(b))

  only_the_same_outline_has_the_same_form(a, b)
  only_siphash_can_collide(key, canonical_glyph(a), canonical_glyph(b))
}
