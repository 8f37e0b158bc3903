# Notes

## Open questions
1. **Should a hole count as part of the outline?** SPEC.md lets each contour run either way. But TrueType and CFF fill by the nonzero rule, where it's the direction of an inner contour that makes it a hole. So an "O", and the same two contours running the same way (which draw a solid disc), are put in one group, and if the disc comes first, the "O" loses its hole. The package follows SPEC.md here, and README.md warns of it. If that's not wanted, a glyph's contours would have to be reversed all together or not at all, and fewer glyphs would merge. A middle way is to ask that only of contours whose bounding boxes overlap, so that the dot of an "i" could still run either way.
2. **Does the order of a glyph's contours matter?** SPEC.md doesn't say. It doesn't change what's drawn, so it's ignored.
3. **Will one call ever mix TrueType and CFF glyphs?** SPEC.md gives a point only an on-curve flag, which can't tell a quadratic curve from a cubic one. So two such glyphs with the same points are put in one group, though they draw differently. README.md tells callers to group them separately. The alternative is a third kind of point, for a cubic's control points.

## Rules that must always hold
1. Starting a contour at another point, or running it the other way, never changes its canonical form or its fingerprint.
2. Canonicalizing a contour that's already canonical leaves it unchanged.
3. A canonical contour is the contour that I passed: the same points and flags, joined in the same loop.
4. Glyphs with different outlines are never merged, even if their fingerprints collide.
5. Glyphs with the same outline are always merged, whatever key the run has.
6. Every glyph that I pass is in exactly one group.
7. A crafted font can't force its glyphs into one bucket, or make a contour take quadratic time.

## Other rules
- A contour with no points, or with one, is accepted and counts as a contour.
- A contour that a glyph has twice counts twice.
