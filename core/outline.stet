// A glyph's canonical form, which is its canonical contours in order.

import ./contour { canonical, canonical_decides_loop, same_loop }
import ./order { is_before, precedes }
import ./shape { Contour, Glyph, Point }

pub fn canonicalize(glyph: [Contour]) -> Glyph {
  claim is_form_of(result, glyph)

  var form = glyph.map(points => contour.canonicalize(points))
  prove form == canonical_contours(glyph)
  form.sort_with((a, b) => is_before(a, b))
  form
}

// The rest of this file is only for the proofs.

// Whether two glyphs have the same loops, and as many of each. It says what a user means by "the
// same outline", and doesn't depend on canonical forms.
pub spec fn same_outline(a: Glyph, b: Glyph) -> Bool {
  every points in a + b { loop_count(a, points) == loop_count(b, points) }
}

// How many of the glyph's contours are this loop.
pub spec fn loop_count(glyph: Glyph, points: [Point]) -> Int {
  glyph.count(other => same_loop(points, other))
}

pub spec fn is_form_of(form: Glyph, glyph: Glyph) -> Bool {
  is_permutation(form, canonical_contours(glyph)) and form.sorted((a, b) => precedes(a, b))
}

pub spec fn canonical_contours(glyph: Glyph) -> List<Contour> {
  glyph.map(points => canonical(points))
}

pub proof fn form_decides_outline(a: Glyph, a_form: Glyph, b: Glyph, b_form: Glyph) {
  require is_form_of(a_form, a), is_form_of(b_form, b)
  claim (a_form == b_form) == same_outline(a, b)

  contours_decide_outline(a, b)

  // The same contours have only one sorted order.
  if same_outline(a, b) {
    permutation_sorted(a_form, b_form, (first, second) => precedes(first, second))
  }
}

pub proof fn contours_decide_outline(a: Glyph, b: Glyph) {
  claim is_permutation(canonical_contours(a), canonical_contours(b)) == same_outline(a, b)

  prove every points in a + b {
    loop_count(a, points) == canonical_contours(a).count_of(canonical(points))
      and loop_count(b, points) == canonical_contours(b).count_of(canonical(points))
  } by {
    loops_are_counted_by_form(a, points)
    loops_are_counted_by_form(b, points)  // Both glyphs are counted in the same way.
  }

  prove canonical_contours(a) + canonical_contours(b) == canonical_contours(a + b)
}

proof fn loops_are_counted_by_form(glyph: Glyph, points: [Point]) {
  claim loop_count(glyph, points) == canonical_contours(glyph).count_of(canonical(points))

  if glyph.last() is some(last) {
    loops_are_counted_by_form(glyph[..glyph.size - 1], points)
    canonical_decides_loop(points, last)
  }
}
