# Notes

## Open questions
None.

## Rules that must always hold
1. A canonical contour is the loop that I passed, with the same points and flags. Starting it at another point, running it the other way or canonicalizing it again never changes its canonical form or its fingerprint.
2. Every glyph that I pass is in exactly one group.
3. Two glyphs share a group exactly when they match and any labels that I gave them have the same numbers in the same order, even if fingerprints collide.
   - For `group_glyphs` and `group_labeled_glyphs`, they match when they have the same outline. Each contour is free to run either way.
   - For `find_copies` and `find_labeled_copies`, they match when one is a copy of the other at the level that I chose. A glyph's contours are reversed all together or not at all, so a ring is never grouped with the solid that has the same contours.
4. Following any glyph's recipe on its group's kept glyph gives back that glyph exactly as I passed it, point for point. Offsets are exact, and nothing wraps round.
5. The groups and recipes are the same in every run and under every key. Labels that are all equal don't change them either.
6. No call crashes, and only two things are refused: too few or too many labels, and a recipe that doesn't fit its glyph or would put a point out of range.
7. No font can make a call take quadratic time in glyphs, contours, points or the numbers in its labels, even if its author knows the key and every fingerprint is equal. While the key is secret, a font can't make fingerprints collide either.

## Other rules
- A contour with no points, or with one, is accepted and counts as a contour.
- A contour that a glyph has twice counts twice.
- `follow_recipe` accepts only a start of 0 for an empty contour.
- `follow_recipe` accepts any offset for a glyph with no points, since none can go out of range.
- If a recipe has several faults, the wrong number of sources is reported first, and otherwise the first source that has a fault.
- An empty list of labels doesn't mean "no labels". It's refused as too few, unless there are no glyphs either.
