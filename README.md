# glyphdedup
A Stet package that finds the glyphs of a font that have the same outline, so that a font tool can store one and point the rest at it. Two glyphs match if they have the same contours, wherever each contour starts, whichever way it runs and whatever order they're in. Points have to match exactly, with their on-curve flags, so a moved or scaled copy is a different outline.

## Using it
Add this folder to your project with `stet add DIR fonts/glyphdedup`, and put an indented `may use Random` below its entry in your package.stet, so that it can draw a key.

```stet
import fonts/glyphdedup { Glyph, Point }

fn main() {
  a = Point { x: 0, y: 0, on_curve: true }
  b = Point { x: 50, y: 90, on_curve: false }
  c = Point { x: 100, y: 0, on_curve: true }

  // A glyph is a list of contours, and a contour is a closed loop of points.
  glyphs: List<Glyph> = [[[a, b, c]], [[a, c]], [[b, a, c]]]

  grouping = glyphdedup.group_glyphs(glyphs)
  Console.print("{grouping.groups}")  // [[0, 2], [1]]
  Console.print("{grouping.group_of}")  // [0, 1, 0]
}
```

| Call | What it returns |
|-|-|
| `group_glyphs(glyphs)` | `groups`, which lists the positions of each group's glyphs, and `group_of`, which has each glyph's group. Both follow the order of the input, and are the same in every run. |
| `canonical_contour(points)` | The contour from the start and in the direction that come first, comparing points by x, then y, then off-curve before on-curve. |
| `canonical_glyph(glyph)` | The glyph's canonical contours, sorted by size and then by their points. |
| `new_run_key()` | A random key for the next two calls. `group_glyphs` draws its own. |
| `contour_fingerprint(key, points)`, `glyph_fingerprint(key, glyph)` | A 64-bit SipHash of the canonical form. Equal fingerprints don't prove a match, and they mean nothing under another key, so don't save them. |

Coordinates are `i32`s. No call can fail. demo/main.stet is a longer example, which `stet build demo/main.stet -o tmp/demo && tmp/demo` builds and runs.

**Directions are ignored, so holes are too.** A font marks a hole by running the inner contour the other way. So store the first glyph of each group as you passed it, and never a canonical form. And if a font has both a ring and the same two contours running the same way, which draw a solid shape, they're put in one group (see NOTES.md).

**Only the points that you pass are compared.** Widths, hints and variations are for you to check, and so are these:
- Expand a composite glyph, such as an accented letter, into its contours first. Every glyph that's passed with no contours is grouped with the space.
- Group TrueType and CFF glyphs in separate calls. Two off-curve points in a row are two quadratic curves in one and a cubic in the other, so the same points draw different shapes.
- Don't repeat a contour's first point at its end. It counts as another point, so the contour wouldn't match a copy that starts elsewhere.

## What's proved
- Rotating or reversing a contour never changes its canonical form, and a canonical contour is left unchanged.
- A canonical contour is the input, rotated and perhaps reversed. Two contours, or two glyphs, have equal canonical forms exactly when they match.
- Glyphs that match have the same number of contours, and each contour of one is in the other. Restarting, reversing and reordering a glyph's contours always gives a match.
- Contours or glyphs that match have the same fingerprint under any one key.
- Two glyphs are in the same group exactly when they match, whatever the key and even if fingerprints collide.
- Every glyph is in exactly one group, once. No group is empty, `groups` and `group_of` agree, and both are in the order of the input.
- `group_glyphs` only compares two canonical forms if they have the same fingerprint, under a key that's made of 16 random bytes drawn in that call.
- A fingerprint is SipHash-1-3, under its key, of every point and flag of every contour of the canonical form, or 0 for a glyph with no contours. Glyphs that don't match share one only if SipHash itself gives two different inputs the same output, or gives an output of 0.
- Every call ends, and none panics, unless memory runs out. The search for a contour's start reads at most three pairs of points for each point, in each direction.

The rules about several calls are in proved.stet, and the others are on the functions in glyphdedup.stet and core/.

## Where the proofs stop
- **They don't show that glyphs that match look the same.** Holes, composite glyphs and mixed kinds of curve can each make them differ, as described above.
- **They don't show that SipHash is hard to collide.** That a crafted font can't fill one bucket rests on that, and on the key being unpredictable and secret. The key comes from your program's `Random`, so don't provide a seeded one for fonts that you don't trust.
- **They count two kinds of work, and not time.** Those are the forms that are compared by `is_same_form`, and the points that the search reads by `point_after`. Work that goes round those two isn't counted, and nor are the sort of a glyph's contours and the lookups in std's Map.
- They take the claims of Stet's standard library as given, including that its SipHash follows its definition.

No rule is checked at run time.

## What's only tested
- That points are put in the order given above, and that the results agree with a slow model, even when fingerprints are forced to collide.
- That fingerprints agree with another implementation of SipHash, that each byte of the key affects them, and that near-identical glyphs get different ones.
- The time for a whole font. test/large_fonts.stet groups an ordinary font, ten crafted ones and two merged ones of 1.5 million glyphs, and fails if one takes 10 s of processor time. On one core, 65,535 glyphs with 6.5 million points took about 0.1 s, and the slowest crafted font, with 6 million, about 0.7 s.

Memory isn't proved or tested. Grouping keeps one copy of each distinct outline while it runs.
