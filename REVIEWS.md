# Reviews

## 2027-01-07, of 81bb178
**No bug found.** I called the package from a separate project that added it with `stet add`.

What I tried:
- 120,000 answers against a brute-force model written in Python from README.md: groups and recipes at every level, with and without labels, canonical forms, and `follow_recipe` with each `Misfit`. The input had copies built from known recipes, repeating and symmetric contours, many ties, empty glyphs and contours, the ends of the ranges of coordinates, offsets and labels, and wrong counts of labels. All agreed.
- The 22 DejaVu fonts merged, which is 56,592 simple and blank glyphs, with and without their advance widths as labels. Every group and recipe agreed with the model, and the slowest call took 0.6 s. README.md's figures for DejaVu Sans are right.
- Fourteen crafted fonts, each at two sizes, four times apart. They included Fibonacci and Thue-Morse contours, contours in orders that are bad for a sort, and one huge glyph, contour or label among many small ones. No time grew quadratically. The slowest was 4.8 s, for turned copies of two glyphs with 400,000 shuffled contours each.
- README.md's three examples and the demo, and the fingerprints of tiny and empty glyphs under two keys.

### For the owner to decide
README.md names each of these gaps, so none is a bug, but each could make a tool ship a wrong glyph.
1. **A ring is grouped with its solid.** The ring is [(0,0) (0,90) (90,90) (90,0)] [(30,60) (30,30) (60,30) (60,60)], and the solid has the second contour reversed. `group_glyphs` gives {0, 1}, and so does `group_labeled_glyphs` if their labels are equal. They have the same `glyph_fingerprint` too. `find_copies` keeps them apart. Case 5 of the ticket on labels asks for this.
2. **Without labels, all glyphs with no contours are one group.** That merges spaces of different widths, and any composite that wasn't expanded. With widths as labels, such a composite is still merged with any other of its width.
3. **TrueType and CFF glyphs with the same points are one group,** unless their labels differ, though two off-curve points in a row draw different curves in each.

I didn't try to crowd a bucket under a seeded `Random`, which README.md also warns of.

## 2027-01-07, of 58cab92
**No bug found.** The code is as it was in the review above, so I looked where that one didn't. Again I called the package from a separate project.

What I tried:
- Ties in large glyphs: up to 600 contours that are mostly equal, contours that repeat up to 129 times, and symmetric glyphs, many moved to the ends of the range. For 600 such fonts, the groups and all 36,000 recipes agreed with a new brute-force model, at every level, with and without labels.
- Those fonts in other builds: release, development, plain, without AVX-512, JavaScript and Wasm. All gave the same answers. Under one key, the release, development, JavaScript and Wasm builds gave the same fingerprints too.
- Those fonts from eight tasks at once, and under a `Random` that always gives the same bytes. No answer changed.
- Misuse. A caller can't build a `RunKey`, read its bytes, interpolate it, encode it as JSON or import from core/. A recipe that's saved as JSON and read back still works, and one with a turn of 9 is refused as it's read.
- Memory, on 65,535 distinct glyphs with 6.5 million points, which take 76 MiB. Grouping and finding copies peaked at 159 MiB, which is the one extra copy that README.md describes. Ten calls in a row peaked at 165 MiB, and 655,350 refused recipes leaked nothing.
- `stet release` of the package, which passes.

### For the owner to decide
The three gaps above are still open. README.md names this one too, so it isn't a bug.

4. **Under a known key, a crafted font takes minutes to group.** I provided a `Random` whose bytes are always 0 to 15, and made 65,535 different glyphs that all have one fingerprint. Each has 16 contours of four points, and takes each contour from a pair whose hashes collide, so only 16 collisions are needed. Finding them took 4.5 minutes on one core. `group_glyphs` then took 196 s, against 0.1 s with the system's `Random`, and 5.8 s for a quarter of the font. It still kept every glyph apart. This only hurts a tool that fixes its seed, say for repeatable builds, and takes fonts from strangers. It needn't fix the seed for this package, since the groups and recipes are the same under every key.
