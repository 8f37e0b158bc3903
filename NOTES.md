# Notes

## Open questions
None.

## Rules that must always hold
Of canonical forms, fingerprints and `group_glyphs`, where each contour is free to run either way:
1. Starting a contour at another point, or running it the other way, never changes its canonical form or its fingerprint.
2. Canonicalizing a contour that's already canonical leaves it unchanged.
3. A canonical contour is the contour that I passed: the same points and flags, joined in the same loop.
4. Glyphs with different outlines are never merged, even if their fingerprints collide.
5. Glyphs with the same outline are always merged, whatever key the run has.

Of `find_copies` and `follow_recipe`, where a glyph's contours are reversed all together or not at all:

6. Following any glyph's recipe on its group's kept glyph gives back that glyph exactly as I passed it, point for point.
7. Two glyphs share a group exactly when one is a copy of the other at the level that I chose. So a ring is never grouped with the solid that has the same contours.
8. Finding copies can't fail, and gives the same answer in every run. Offsets are exact, and nothing wraps round.
9. A recipe that doesn't fit the glyph, or that would put a point out of range, is refused without a crash.

Of both, with or without labels:

10. Every glyph that I pass is in exactly one group.
11. No font can make a call take quadratic time in glyphs, contours, points or the numbers in its labels, even if its author knows the key and every fingerprint is equal. While the key is secret, a font can't crowd one bucket either. The groups and recipes are the same under every key. README.md says which parts of this are proved, and which are tested.

Of `group_labeled_glyphs` and `find_labeled_copies`, which keep rules 4, 6 and 8, and rules 5 and 7 among glyphs whose labels are equal:

12. Two glyphs share a group exactly when their labels are equal and they'd share one without labels. Labels are equal when they have the same numbers in the same order.
13. If all the labels are equal, the groups and recipes are just those that I get without labels.
14. Too few or too many labels are refused without a crash. That's the only way for these calls to fail.

## Other rules
- A contour with no points, or with one, is accepted and counts as a contour.
- A contour that a glyph has twice counts twice.
- `follow_recipe` accepts only a start of 0 for an empty contour.
- `follow_recipe` accepts any offset for a glyph with no points, since none can go out of range.
- If a recipe has several faults, the wrong number of sources is reported first, and otherwise the first source that has a fault.
- An empty list of labels doesn't mean "no labels". It's refused as too few, unless there are no glyphs either.
