# Reviews

## 2027-01-07, of 81bb178
**No bug found.** I called the package from a separate project that added it with `stet add`.

What I tried:
- 120,000 answers against a brute-force model written in Python from README.md: groups and recipes at every level, with and without labels, canonical forms, and `follow_recipe` with each `Misfit`. The input had copies built from known recipes, repeating and symmetric contours, many ties, empty glyphs and contours, the ends of the ranges of coordinates, offsets and labels, and wrong counts of labels. All agreed.
- The 22 DejaVu fonts merged, which is 56,592 simple and blank glyphs, with and without their advance widths as labels. Every group and recipe agreed with the model, and the slowest call took 0.6 s. README.md's figures for DejaVu Sans are right.
- Fourteen crafted fonts, each at two sizes, four times apart. They included Fibonacci and Thue-Morse contours, contours in orders that are bad for a sort, and one huge glyph, contour or label among many small ones. No time grew quadratically. The slowest was 4.8 s, for turned copies of two glyphs with 400,000 shuffled contours each.
- README.md's three examples and the demo, and the fingerprints of tiny and empty glyphs under two keys.

### For the owner to decide
README.md names each of these gaps, so none is a bug, but each could make a tool ship a wrong glyph.
1. **A ring is grouped with its solid.** The ring is [(0,0) (0,90) (90,90) (90,0)] [(30,60) (30,30) (60,30) (60,60)], and the solid has the second contour reversed. `group_glyphs` gives {0, 1}, and so does `group_labeled_glyphs` if their labels are equal. They have the same `glyph_fingerprint` too. `find_copies` keeps them apart. Case 5 of the ticket on labels asks for this.
2. **Without labels, all glyphs with no contours are one group.** That merges spaces of different widths, and any composite that wasn't expanded. With widths as labels, such a composite is still merged with any other of its width.
3. **TrueType and CFF glyphs with the same points are one group,** unless their labels differ, though two off-curve points in a row draw different curves in each.

I didn't try to crowd a bucket under a seeded `Random`, which README.md also warns of.
