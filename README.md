# glyphdedup
A Stet package that finds the glyphs of a font that have the same outline, so that a font tool can store one and point the rest at it. Two glyphs match if they have the same contours, wherever each contour starts, whichever way it runs and whatever order they're in. Points have to match exactly, with their on-curve flags, so a moved or scaled copy is a different outline.

It can also [find copies](#finding-copies) that are moved, mirrored or rotated, and say how to rebuild each one. That call respects holes. Either way, you can [keep glyphs apart by a label](#keeping-glyphs-apart-by-a-label), such as an advance width.

## Using it
Add this folder to your project with `stet add DIR fonts/glyphdedup`, and put an indented `may use Random` below its entry in your package.stet, so that it can draw a key.

```stet
import fonts/glyphdedup { Glyph, Point }

fn main() {
  a = Point { x: 0, y: 0, on_curve: true }
  b = Point { x: 50, y: 90, on_curve: false }
  c = Point { x: 100, y: 0, on_curve: true }

  // A glyph is a list of contours, and a contour is a closed loop of points.
  glyphs: List<Glyph> = [[[a, b, c]], [[a, c]], [[b, a, c]]]

  grouping = glyphdedup.group_glyphs(glyphs)
  Console.print("{grouping.groups}")  // [[0, 2], [1]]
  Console.print("{grouping.group_of}")  // [0, 1, 0]
}
```

| Call | What it returns |
|-|-|
| `group_glyphs(glyphs)` | `groups`, which lists the positions of each group's glyphs, and `group_of`, which has each glyph's group. Both follow the order of the input, and are the same in every run. |
| `find_copies(glyphs, level)` | `grouping`, which has the groups of copies in the same form and order, and `recipes`, which has each glyph's recipe. Both are the same in every run. |
| `group_labeled_glyphs(glyphs, labels)`, `find_labeled_copies(glyphs, labels, level)` | The same as those two, but glyphs only share a group if their labels are equal. They fail with a `WrongLabelCount` unless there's one label for each glyph. |
| `follow_recipe(recipe, glyph)` | The glyph that the recipe makes from this one. It fails with a `Misfit` if it can't. |
| `canonical_contour(points)` | The contour from the start and in the direction that come first, comparing points by x, then y, then off-curve before on-curve. |
| `canonical_glyph(glyph)` | The glyph's canonical contours, sorted by size and then by their points. |
| `new_run_key()` | A random key for the next two calls. The calls that group glyphs or find copies draw their own. |
| `contour_fingerprint(key, points)`, `glyph_fingerprint(key, glyph)` | A 64-bit SipHash of the canonical form. Equal fingerprints don't prove a match, and they mean nothing under another key, so don't save them. |

Coordinates are `i32`s. Only `follow_recipe` and the two calls that take labels can fail. demo/main.stet is a longer example, which `stet build demo/main.stet -o tmp/demo && tmp/demo` builds and runs.

**`group_glyphs` ignores directions, and so holes too.** A font marks a hole by running the inner contour the other way. So store the first glyph of each group as you passed it, and never a canonical form. And if a font has both a ring and the same two contours running the same way, which draw a solid shape, they're put in one group. If you care about holes, use `find_copies(glyphs, :in_place)` instead.

**Without labels, only the points that you pass are compared,** by `find_copies` too. Widths, hints and variations are for you to check or to put in a label. Watch for these too:
- Expand a composite glyph, such as an accented letter, into its contours first. Every glyph that's passed with no contours is grouped with the space, unless their labels differ.
- Group TrueType and CFF glyphs in separate calls, or give them different labels. Two off-curve points in a row are two quadratic curves in one and a cubic in the other, so the same points draw different shapes.
- Don't repeat a contour's first point at its end. It counts as another point, so the contour wouldn't match a copy that starts elsewhere.

## Finding copies
Brackets, arrows and turned letters are often one drawing, which a tool can store once and use in composites. Of the 3,583 simple glyphs in DejaVu Sans, `group_glyphs` saves 18, and `find_copies` saves up to 457.

```stet
import fonts/glyphdedup { Glyph, Point }

fn on(x: i32, y: i32) -> Point { Point { x, y, on_curve: true } }

fn main() {
  glyphs: List<Glyph> = [[[on(0, 0), on(40, 0), on(0, 30)]], [[on(50, 0), on(50, 30), on(10, 0)]]]

  copies = glyphdedup.find_copies(glyphs, :turned)
  Console.print("{copies.grouping.groups}")  // [[0, 1]]

  // The first glyph of a group is kept, and each recipe starts from that one.
  kept = copies.grouping.groups[copies.grouping.group_of[1]][0]
  recipe = copies.recipes[1]
  Console.print("{recipe.turn}, {recipe.offset}, {recipe.direction.name}")  // 1, (50, 0), backward
  Console.print("{glyphdedup.follow_recipe(recipe, glyphs[kept]) == glyphs[1]}")  // true
}
```

A glyph is a copy of another if a recipe at your level makes it.

| Level | Turn | Offset |
|-|-|-|
| `:in_place` | 0 | (0, 0) |
| `:moved` | 0 | Any |
| `:turned` | Any | Any |

| A `Recipe`'s field | What it says |
|-|-|
| `turn` | Turns 0 to 7 take (x, y) to (x, y), (-x, y), (x, -y), (-x, -y), (y, x), (-y, x), (y, -x) and (-y, -x). The type `Turn` holds no other number, so check one from a file with `Turn.of(number)`. |
| `offset` | A pair of `Int`s that's added after the turn. It's exact, and may be beyond the range of an `i32`. |
| `direction` | `:forward` or `:backward`, for the whole glyph. So a ring is never a copy of the solid that has the same contours. |
| `sources` | A `Source { contour, start }` for each contour that's made, in order. Each contour of the other glyph is used exactly once. |

Point k of a contour is point `start + k` of its source (`start - k` if backward), going round the loop, and then turned and moved. Flags never change. Everything counts from 0, in the glyphs as you passed them, so you can carry hints and variations across.

Where several recipes fit, you get the lowest turn, and then forward before backward. Then each contour, in order, takes the lowest unused source contour that fits, and the lowest start. So a kept glyph's recipe changes nothing. An empty contour's start is 0, and a glyph with no points has an offset of (0, 0).

Use `follow_recipe` to check a font before it ships. It fails with `:wrong_source_count`, or else with `:no_such_contour(at)`, `:contour_used_twice(at)`, `:no_such_start(at)` or `:point_out_of_range(at)`, where `sources[at]` is the one at fault.

## Keeping glyphs apart by a label
The 63 blank glyphs of DejaVu Sans have the same outline, and 13 different advance widths. A tool that pointed them all at the first would run the words together. So give each glyph a label, which holds whatever else has to agree, such as its advance width, its side bearing and its kind of curve.

```stet
import fonts/glyphdedup { Glyph, Label }

fn main() {
  // Four spaces, which have no contours, and their advance widths.
  glyphs: List<Glyph> = [[], [], [], []]
  widths = [651, 1024, 651, 2048]
  labels: List<Label> = widths.map(width => [width])

  grouping = glyphdedup.group_labeled_glyphs(glyphs, labels)
  Console.print("{grouping.groups}")  // [[0, 2], [1], [3]]

  copies = glyphdedup.find_labeled_copies(glyphs, labels, :turned)
  Console.print("{copies.grouping.group_of}")  // [0, 1, 0, 2]
}
```

- A `Label` is a list of `Int`s, which are signed and have 64 bits. It can have any length, or be empty. The package gives the numbers no meaning, and never turns or moves them.
- Two labels are equal when they have the same numbers in the same order, so `[]`, `[0]` and `[0, 0]` all differ.
- Two glyphs share a group when they would without labels and their labels are equal. The answers have the same form and order, and each recipe starts from the first glyph of its own group.
- `labels[i]` is the label of `glyphs[i]`. With too few or too many, the call fails with `WrongLabelCount { glyphs, labels }`, which has both counts.

## If your random bytes are fixed
You may fix your `Random`, or the system's random bytes, to make your builds repeatable. The groups and recipes are the same under every key. Someone who knows the key can give all of a font's glyphs one fingerprint, but that can't stall a call, which then sorts them in n log n time. A font of 65,535 such glyphs took 0.4 s, against about 0.1 s under a secret key. The answers and the number of tests for equality are [proved](#whats-proved), and the time is [only tested](#whats-only-tested).

That's no help to a table of your own. If you key one by `glyph_fingerprint` or `contour_fingerprint`, keep its key secret.

## What's proved
Of outlines that match:
- Starting a contour at another point, or running it the other way, never changes its canonical form. A contour that's already canonical is left unchanged.
- A canonical contour is the loop that you passed, perhaps from another start or running the other way. Two contours, or two glyphs, have equal canonical forms exactly when they match.
- Glyphs that match have the same number of contours, and each contour of one is in the other. Restarting, reversing and reordering a glyph's contours always gives a match.
- Contours or glyphs that match have the same fingerprint under any one key.
- Two glyphs are in the same group exactly when they match, whatever the key and even if fingerprints collide.
- Every glyph is in exactly one group, once. No group is empty, `groups` and `group_of` agree, and both are in the order of the input.
- A fingerprint is SipHash-1-3, under its key, of every point and flag of every contour of the canonical form, or 0 for a glyph with no contours. Glyphs that don't match share one only if SipHash itself gives two different inputs the same output, or gives an output of 0.

Of copies:
- Following any glyph's recipe on its group's kept glyph is never refused, and gives back that glyph point for point. The recipe is at the level that you chose, and is the same in every run.
- Two glyphs are in the same group exactly when a recipe at that level makes one from the other, whatever the key and even if fingerprints collide. The groups are listed as above, with every glyph in exactly one.
- `follow_recipe` refuses just the recipes that don't fit the glyph or would put a point out of range. For any other, it returns the glyph that's described above, with nothing wrapped round.
- A recipe loses no contour, and keeps the distance between any two points, even of different contours.

Of labels:
- Two glyphs share a group exactly when their labels are equal and they'd share one without labels, at every level, whatever the key and even if fingerprints collide. The groups are listed as above, with every glyph in exactly one.
- If all the labels are equal, the groups and recipes are just those that you get without labels.
- A glyph has the same label as its group's kept glyph, and following its recipe on that one gives it back point for point.
- A call is refused exactly when there isn't one label for each glyph.

Of any font, even a crafted one:
- Every call ends, and none panics, unless memory runs out.
- To find a glyph's group, a call only compares it with glyphs in the same bucket. It picks the bucket by a hash, under a key that's made of 16 random bytes drawn in that call.
- Glyphs that belong in different groups share a bucket only if SipHash collides or gives 0, as above. For copies and labels, that hash isn't `glyph_fingerprint`, which sees neither holes nor labels, and changes when a glyph is moved or turned.
- Even if the key is known and every fingerprint is equal, a call tests at most two pairs of glyphs for equality for each glyph that you pass. It only compares them otherwise to sort them, which it does at most once.
- Each search for a contour's canonical start reads at most three pairs of points for each point.

The rules about several calls are in proved.stet, and the others are on the functions in glyphdedup.stet and core/.

## Where the proofs stop
- **They don't show that glyphs that match look the same.** Composite glyphs and mixed kinds of curve can make them differ, and so can holes under `group_glyphs` and `group_labeled_glyphs`, as described above.
- **They don't show that SipHash is hard to collide.** That a crafted font can't fill one bucket rests on that, and on the key, which comes from your program's `Random`, being unpredictable and secret. A full bucket only costs the one sort.
- **They don't show that a call is fast.** They count only the tests that `is_same_form` makes, the calls that sort a font's glyphs, and the points that a search for a start reads by `point_after`. They count no other work, such as the comparisons inside that sort, which is Stet's own, or sorting a glyph's contours, looking up a bucket, trying each turn or working out a recipe.
- They take the claims of Stet's standard library as given, including that its SipHash follows its definition. The rules about groups and copies also rest on some that the library marks as assumed, and doesn't prove.

No rule is checked at run time.

## What's only tested
- That points are put in the order given above, and that the results agree with a slow model, even when fingerprints are forced to collide.
- Which recipe is chosen where several fit, and that a glyph with no points gets an offset of (0, 0). These are compared with a slow model that tries every recipe.
- Which `Misfit` a refusal gives, the counts in a `WrongLabelCount`, and that a ring isn't a copy of its solid.
- That fingerprints agree with another implementation of SipHash, that each byte of the key affects them, and that near-identical glyphs get different ones.
- The time for a whole font. test/large_fonts.stet tries an ordinary font, twelve crafted ones and merged ones of 1.5 million glyphs, and test/large_labels.stet tries six more, with labels of up to a million numbers. They fail if grouping one or following its recipes takes 10 s of processor time, or finding its copies takes 30 s. On one core, grouping 65,535 glyphs with 6.5 million points took about 0.1 s, and the slowest crafted font, with 6 million, about 0.7 s. Finding turned copies tries 8 turns of each glyph in both directions, and took about 2 s and 7 s on those two.
- That the time isn't quadratic when the key is known. test/known_key.stet fixes `Random`, and passes 65,535 glyphs that all have one fingerprint, in four orders, and with repeats and labels. It fails if a call takes 5 s, or 30 s for turned copies. test/chosen_fingerprints.stet picks the fingerprints itself, so that they collide at every level or land together in the table, for fonts of up to 600,000 glyphs in six orders. Its slowest call took about 1.5 s.

Memory isn't proved or tested. Grouping keeps one copy of each distinct outline while it runs, and so does `find_copies`. With labels, they keep an outline and a label for each group. Their table takes up to 16 bytes for each glyph. A font that's crafted against a known key can make them keep an outline and a label for every glyph.
