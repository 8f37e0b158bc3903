# glyphdedup
This Stet package finds the glyphs of a font that are drawn alike, so that a tool which subsets or merges fonts can store one outline and point the rest at it. You pass each glyph as a list of contours, and each contour as a loop of points. It doesn't matter where a contour starts, or what order the contours are in. Points and their on-curve flags have to match exactly, so a scaled glyph never matches.

## Which call to choose
**If you'll ship the merged font, choose `find_labeled_copies`.** It's the only call that respects both holes and widths.

| Call | Keeps a hole apart from a solid | Keeps widths apart | Can find moved or turned glyphs |
|-|-|-|-|
| `find_labeled_copies(glyphs, labels, level)` | Yes | Yes, by their labels | Yes |
| `find_copies(glyphs, level)` | Yes | No | Yes |
| `group_labeled_glyphs(glyphs, labels)` | No | Yes, by their labels | No |
| `group_glyphs(glyphs)` | No | No | No |

The first two group *copies*, and give you a *recipe* that rebuilds each one. The last two are faster, and group glyphs with the same *outline*, which means the same contours, each running either way. A *label* is a list of whatever other numbers have to agree, such as a glyph's advance width and side bearing.

## An example
Add this folder to your project with `stet add DIR fonts/glyphdedup`. In your package.stet, put an indented `may use Random` below its entry, so that it can draw a key. Then save this program as src/main.stet, and run it with `stet run src/main.stet`.

```stet
import fonts/glyphdedup { Glyph, Label, Point }

fn on(x: i32, y: i32) -> Point { Point { x, y, on_curve: true } }

fn main() {
  glyphs: List<Glyph> = [
    [[on(0, 0), on(40, 0), on(0, 30)]],    // This is a triangle.
    [[on(40, 0), on(0, 30), on(0, 0)]],    // This is the same one, from another start.
    [[on(50, 0), on(50, 30), on(10, 0)]],  // This is its mirror image.
    [],                                    // These two are spaces.
    [],
  ]

  widths: List<Label> = [[500], [500], [500], [651], [1024]]

  copies = glyphdedup.find_labeled_copies(glyphs, widths, :turned)
  Console.print("{copies.grouping.groups}")  // [[0, 1, 2], [3], [4]]

  // Store the first glyph of each group, and rebuild the others from that one.
  kept = copies.grouping.groups[copies.grouping.group_of[2]][0]
  recipe = copies.recipes[2]
  Console.print("{recipe.turn}, {recipe.offset}, {recipe.direction.name}")  // 1, (50, 0), backward
  Console.print("{glyphdedup.follow_recipe(recipe, glyphs[kept]) == glyphs[2]}")  // true

  // This call misses the mirror image, and merges the two spaces.
  Console.print("{glyphdedup.group_glyphs(glyphs).groups}")  // [[0, 1], [2], [3, 4]]
}
```

There's a longer example in demo/main.stet, which `stet run demo/main.stet` runs from this folder.

## Before you merge glyphs
- **`group_glyphs` and `group_labeled_glyphs` ignore holes.** A font marks a hole by running the inner contour the other way, so they group a ring with the solid that has the same contours. If you care about holes, find copies at the level `:in_place` instead.
- **Without labels, only points are compared.** Widths, hints and variations are for you to check or to put in a label. The 63 blank glyphs of DejaVu Sans have 13 different widths, and merging them would run words together.
- **Store the first glyph of each group as you passed it.** Never store a canonical form, which has lost its holes.
- **Expand a composite glyph, such as an accented letter, into its contours first.** Any glyph with no contours is grouped with the space, unless their labels differ.
- **Pass TrueType and CFF glyphs in separate calls, or give them different labels.** Two off-curve points in a row draw two quadratic curves in one, and a cubic in the other.
- **Don't repeat a contour's first point at its end.** It counts as another point, so the contour wouldn't match one that starts elsewhere.

## The calls in detail
Coordinates are `i32`s. Everything counts from 0, in the glyphs as you passed them, so you can carry hints and variations across. Only `follow_recipe` and the two calls that take labels can fail.

**Groups.** A `Grouping` has `groups`, which lists the positions of each group's glyphs, and `group_of`, which has each glyph's group. Both follow the order of the input. The calls that find copies return a `grouping` and a list of `recipes`, with one for each glyph.

**Labels.** `labels[i]` is the label of `glyphs[i]`, and with too few or too many the call fails with `WrongLabelCount { glyphs, labels }`. A label holds any number of signed 64-bit `Int`s, which are never turned or moved. Labels are equal when they have the same numbers in the same order, so `[]`, `[0]` and `[0, 0]` all differ.

**Recipes.** A glyph is a copy of another if a recipe at your level makes it. The level `:in_place` allows no turn and no offset, `:moved` allows any offset, and `:turned` allows any turn as well. Of the 3,583 simple glyphs in DejaVu Sans, `group_glyphs` saves 18, and `find_copies` saves up to 457.

| A `Recipe`'s field | What it says |
|-|-|
| `turn` | Turns 0 to 7 take (x, y) to (x, y), (-x, y), (x, -y), (-x, -y), (y, x), (-y, x), (y, -x) and (-y, -x). The type `Turn` holds no other number, so check one from a file with `Turn.of(number)`. |
| `offset` | This pair of `Int`s is added after the turn. It's exact, and may be beyond the range of an `i32`. |
| `direction` | It's `:forward` or `:backward` for the whole glyph, which is what keeps the holes. |
| `sources` | There's a `Source { contour, start }` for each contour that's made, in order. Each contour of the kept glyph is used exactly once. |

Point k of a contour is point `start + k` of its source (`start - k` if backward), going round the loop, and then turned and moved. Flags never change.

Where several recipes fit, you get the lowest turn, and then forward before backward. Then each contour, in order, takes the lowest unused source that fits, and the lowest start. So a kept glyph's recipe changes nothing. An empty contour gets a start of 0, and a glyph with no points gets an offset of (0, 0).

`follow_recipe(recipe, glyph)` returns the glyph that a recipe makes, so use it to check a font before it ships. It fails with a `Misfit`, which is `:wrong_source_count`, or else `:no_such_contour(at)`, `:contour_used_twice(at)`, `:no_such_start(at)` or `:point_out_of_range(at)` if `sources[at]` is at fault.

**Canonical forms.** `canonical_contour(points)` gives a contour the start and the direction that come first, comparing points by x, then y, then off-curve before on-curve. `canonical_glyph(glyph)` does that to each contour, and sorts them by size and then by their points.

**Fingerprints.** `contour_fingerprint(key, points)` and `glyph_fingerprint(key, glyph)` return a 64-bit hash of the canonical form, under a random key from `new_run_key()`. They see neither holes nor labels, and change when a glyph is moved or turned. Equal fingerprints don't prove a match, and they mean nothing under another key, so don't save them. If you index a table of your own by them, keep its key secret.

**Keys.** Each of the four main calls draws its own key from your program's `Random`. You may fix your random bytes to make builds repeatable, but you needn't for this package, since the groups and recipes are the same under every key. Someone who knows the key can give all of a font's glyphs one fingerprint, which only costs the call one sort.

## What's proved
These hold for every input, under every key, and even if fingerprints collide. None relies on a check at run time.

**The groups are right.**
- Every glyph is in exactly one group, once. No group is empty, `groups` and `group_of` agree, and both are in the order of the input.
- Two glyphs share a group exactly when any labels that they have are equal, and they have the same outline or are copies at your level, whichever you asked for.
- Glyphs with the same outline have the same number of contours, and each contour of one is in the other. Restarting, reversing and reordering contours never changes an outline.
- Labels are refused exactly when there isn't one for each glyph. If they're all equal, you get the same groups and recipes as without them.

**Nothing is lost.**
- Following any glyph's recipe on its group's kept glyph gives back that glyph point for point. The recipe is at your level, and is the same in every run.
- `follow_recipe` refuses just the recipes that don't fit the glyph or would put a point out of range, and follows the others as described above. A recipe loses no contour, and keeps the distance between any two points.

**Canonical forms and fingerprints are right.**
- A canonical contour is the loop that you passed. Restarting it, reversing it or canonicalizing it again doesn't change its canonical form.
- Two contours have the same canonical form exactly when they're the same loop, and two glyphs exactly when they have the same outline. They then have the same fingerprint under any one key.
- A fingerprint is SipHash-1-3 of every point and flag of the canonical form, or 0 for a glyph with no contours. Different outlines share one only if SipHash itself collides or gives 0. The same goes for the fingerprints that a call makes for itself, and glyphs that belong in different groups.

**Even a crafted font can only do so much.**
- Every call ends, and none panics, unless memory runs out.
- To find the groups, a call only compares glyphs that have the same fingerprint, under a key that's made of 16 random bytes drawn in that call. Even if all have the same one, it makes at most two tests for equality for each glyph, and one sort.
- Each search for a contour's canonical start reads at most three pairs of points for each point.

The claims are on the calls in glyphdedup.stet, in proved.stet and in core/, and `stet prove` proves them.

### Where the proofs stop
- **They don't show that glyphs in one group look the same.** Holes, composites and mixed kinds of curve can make them differ, as the [warnings](#before-you-merge-glyphs) say.
- **They don't show that SipHash is hard to collide.** That a font can't force collisions rests on that, and on your `Random` being unpredictable and secret.
- **They don't show that a call is fast.** They count only the tests, the sort and the reads that are named above. They leave out the comparisons inside that sort, and all other work, such as sorting a glyph's contours, looking up a fingerprint, trying each turn and working out a recipe.
- **They trust Stet's standard library.** Its claims are proved separately, such as that its SipHash follows the definition and that its sort puts items in order. The rules about groups and copies also rest on one claim that it assumes and doesn't prove, which is that its sort only ever compares items of the list that it was given.

## What's only tested
`stet test --scripts` runs these tests, along with ones that compare the answers with a slow model while fingerprints are forced to collide.
- Points are put in the order given above, and a ring isn't a copy of its solid.
- The right recipe is chosen where several fit, and a glyph with no points gets an offset of (0, 0).
- A refusal gives the right `Misfit`, or the right counts of glyphs and labels.
- Fingerprints agree with another implementation of SipHash, depend on each byte of the key, and differ for glyphs that are nearly the same.
- No font takes quadratic time. The scripts in test/ try ordinary and crafted fonts of up to 1.5 million glyphs, labels of up to a million numbers, and fingerprints that collide or crowd the package's table. They fail if grouping a font or following its recipes takes 10 s of processor time, or finding its copies takes 30 s. For 65,535 glyphs that are crafted against a known key, the limit is 5 s, or 30 s for turned copies.

On one core, grouping 65,535 ordinary glyphs with 6.5 million points took about 0.1 s, and finding their turned copies about 2 s. The slowest crafted font in test/large_fonts.stet took about 0.7 s and 7 s, and grouping the one for a known key took 0.4 s.

Memory is neither proved nor tested. While it runs, a call keeps an outline and a label for each group, and a table of up to 16 bytes for each glyph. A font that's crafted against a known key can make it keep an outline and a label for every glyph.
