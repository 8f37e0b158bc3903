# glyphdedup
A Stet package that finds the glyphs of a font that have the same outline, so that a font tool can store one and point the rest at it. Two glyphs match if they have the same contours, wherever each contour starts, whichever way it runs and whatever order they're in. Points have to match exactly, with their on-curve flags, so a moved or scaled copy is a different outline.

## Using it
Add this folder to your project with `stet add DIR fonts/glyphdedup`, and put an indented `may use Random` below its entry in your package.stet, so that it can draw a key.

```stet
import fonts/glyphdedup { Glyph, Point }

fn main() {
  a = Point { x: 0, y: 0, on_curve: true }
  b = Point { x: 50, y: 90, on_curve: false }
  c = Point { x: 100, y: 0, on_curve: true }

  // A glyph is a list of contours, and a contour is a closed loop of points.
  glyphs: List<Glyph> = [[[a, b, c]], [[a, c]], [[b, a, c]]]

  grouping = glyphdedup.group_glyphs(glyphs)
  Console.print("{grouping.groups}")  // [[0, 2], [1]]
  Console.print("{grouping.group_of}")  // [0, 1, 0]
}
```

| Call | What it returns |
|-|-|
| `group_glyphs(glyphs)` | `groups`, which lists the positions of each group's glyphs, and `group_of`, which has each glyph's group. Both follow the order of the input, and are the same in every run. |
| `canonical_contour(points)` | The contour from the start and in the direction that come first, comparing points by x, then y, then off-curve before on-curve. |
| `canonical_glyph(glyph)` | The glyph's canonical contours, sorted by size and then by their points. |
| `new_run_key()` | A random key for the next two calls. `group_glyphs` draws its own. |
| `contour_fingerprint(key, points)`, `glyph_fingerprint(key, glyph)` | A 64-bit SipHash of the canonical form. Equal fingerprints don't prove a match, and they mean nothing under another key, so don't save them. |

Coordinates are `i32`s. No call can fail. demo/main.stet is a longer example, which `stet build demo/main.stet -o tmp/demo && tmp/demo` builds and runs.

**Directions are ignored, so holes are too.** A font marks a hole by running the inner contour the other way. So store the first glyph of each group as you passed it, and never a canonical form. And if a font has both a ring and the same two contours running the same way, which draw a solid shape, they're put in one group (see NOTES.md). Only outlines are compared, so widths, hints and variations are for you to check.

## What's proved
- Rotating or reversing a contour never changes its canonical form, and a canonical contour is left unchanged.
- A canonical contour is the input, rotated and perhaps reversed. Two contours, or two glyphs, have equal canonical forms exactly when they match.
- Contours or glyphs that match have the same fingerprint under any one key.
- Two glyphs are in the same group exactly when they match, whatever the key and even if fingerprints collide.
- Every glyph is in exactly one group, once. No group is empty, `groups` and `group_of` agree, and both are in the order of the input.
- Different contours give SipHash different bytes.
- Every call ends, and none panics, unless memory runs out. The search for a contour's start compares at most three pairs of points for each point, in each direction.

The rules about several calls are in proved.stet, and the others are on the functions in glyphdedup.stet and core/.

## What's only tested
That a crafted font can't fill one bucket rests on SipHash-1-3, and on the key staying secret. It's tested that each run draws a key, that fingerprints depend on it, and that near-identical glyphs get different ones. The tests also compare the package with a slow model, and force fingerprints to collide.

The time for a whole font is only tested, by test/large_fonts.stet. On one core, 65,535 glyphs with 6.5 million points took about 80 ms, and the slowest of its crafted fonts, with 6 million, took about 350 ms. Grouping keeps one copy of each distinct outline while it runs.
