// Finds the glyphs of a font that have the same outline, or are moved or turned copies of one.

pub module

must be proved
must not panic
must terminate

import ./core/comparisons { may_sort, may_test }
import ./core/contour
import ./core/copies
import ./core/dedup
import ./core/fingerprint
import ./core/grouping
import ./core/identity { is_earlier_identity, is_same_identity }
import ./core/labeling
import ./core/outline
import ./core/pose
import ./core/ranking
import ./core/recipe { can_follow, follow, makes }
import ./core/shape

// Has the fields `x: i32`, `y: i32` and `on_curve: Bool`.
pub type Point = shape.Point

// A closed loop, whose last point is joined to its first.
pub type Contour = List<Point>

pub type Glyph = List<Contour>

// Whatever else has to agree for two glyphs to share a group, such as an advance width. The numbers
// have no meaning here, and are never turned or moved.
pub type Label = labeling.Label

// There wasn't one label for each glyph. Has the counts `glyphs: Int` and `labels: Int`.
pub type WrongLabelCount = labeling.WrongLabelCount

// The secret that fingerprints depend on.
pub type RunKey = fingerprint.RunKey

// Has the fields `groups: List<List<Int>>` and `group_of: List<Int>`.
pub type Grouping = grouping.Grouping

// What counts as a copy. `:in_place` allows no turn and no offset, `:moved` allows any offset, and
// `:turned` allows any turn as well.
pub type Level = pose.Level

// Has the fields `grouping: Grouping` and `recipes: List<Recipe>`, with a recipe for each glyph.
pub type Copies = copies.Copies

// Makes one glyph from another. Has the fields `turn: Turn`, `offset: (Int, Int)`,
// `direction: Direction` and `sources: List<Source>`, with a source for each contour that's made.
pub type Recipe = recipe.Recipe

// An Int from 0 to 7. These take (x, y) to (x, y), (-x, y), (x, -y), (-x, -y), (y, x), (-y, x),
// (y, -x) and (-y, -x).
pub type Turn = recipe.Turn

// Is `:forward` or `:backward`.
pub type Direction = recipe.Direction

// Has the fields `contour: Int` and `start: Int`.
pub type Source = recipe.Source

// Why a recipe was refused. Is `:wrong_source_count`, or else `:no_such_contour(at)`,
// `:contour_used_twice(at)`, `:no_such_start(at)` or `:point_out_of_range(at)` for `sources[at]`.
pub type Misfit = recipe.Misfit

// Groups the glyphs that have the same outline. Each call draws its own key, which has no effect on
// the result. Store the first glyph of each group as you passed it, and point the rest at that one.
pub fn group_glyphs(glyphs: [Glyph]) -> Grouping uses Random.bytes {
  claim grouping.is_partition(result, glyphs.size)
  claim dedup.matches_outlines(result, glyphs, none)

  // No font can force many comparisons, as core/comparisons.stet explains.
  claim before is_same_identity(a, b) { may_test(a, b, :form, glyphs.size) }
  claim before ranking.sorted_positions(identities, fingerprints) {
    may_sort(identities, fingerprints, :form)
  }

  claim never uses is_earlier_identity except [ranking.sorted_positions]

  key = new_run_key()
  dedup.group_by_outline(glyphs, none, identity => fingerprint.of_glyph(key, identity.form))
}

// Is like `group_glyphs`, but glyphs only share a group if their labels have the same numbers in
// the same order. `labels[i]` is the label of `glyphs[i]`.
pub fn group_labeled_glyphs(glyphs: [Glyph], labels: [Label]) -> Grouping fails WrongLabelCount
    uses Random.bytes {
  claim succeeds == (labels.size == glyphs.size)
  claim if succeeds { grouping.is_partition(result, glyphs.size) }
  claim if succeeds { dedup.matches_outlines(result, glyphs, labels) }

  // No font can force many comparisons, as core/comparisons.stet explains.
  claim before is_same_identity(a, b) { may_test(a, b, :form_and_label, glyphs.size) }
  claim before ranking.sorted_positions(identities, fingerprints) {
    may_sort(identities, fingerprints, :form_and_label)
  }

  claim never uses is_earlier_identity except [ranking.sorted_positions]

  labeling.check_count(labels, glyphs.size)
  key = new_run_key()
  dedup.group_by_outline(
    glyphs,
    labels,
    identity => fingerprint.of_labeled(key, identity.form, identity.label),
  )
}

// Groups the glyphs that are copies of each other at this level, and gives each one the recipe that
// makes it from the first of its group. A glyph's contours are reversed all together or not at all,
// so holes are kept. Each call draws its own key, which has no effect on the result.
//
// Where several recipes fit, it gives the lowest turn, and then forward before backward. Then each
// contour in order takes the lowest unused source that fits, and the lowest start.
pub fn find_copies(glyphs: [Glyph], level: Level) -> Copies uses Random.bytes {
  claim grouping.is_partition(result.grouping, glyphs.size)
  claim copies.matches_copies(result.grouping, glyphs, none, level)
  claim copies.rebuilds_all(result, glyphs, level)
  claim copies.has_computed_recipes(result, glyphs, level)

  // No font can force many comparisons, as core/comparisons.stet explains.
  claim before is_same_identity(a, b) { may_test(a, b, :form, glyphs.size) }
  claim before ranking.sorted_positions(identities, fingerprints) {
    may_sort(identities, fingerprints, :form)
  }

  claim never uses is_earlier_identity except [ranking.sorted_positions]

  key = new_run_key()
  copies.find(glyphs, none, level, identity => fingerprint.of_glyph(key, identity.form))
}

// Is like `find_copies`, but glyphs only share a group if their labels are equal, as in
// `group_labeled_glyphs`. Each recipe starts from the first glyph of its own group.
pub fn find_labeled_copies(glyphs: [Glyph], labels: [Label], level: Level) -> Copies
    fails WrongLabelCount uses Random.bytes {
  claim succeeds == (labels.size == glyphs.size)
  claim if succeeds { grouping.is_partition(result.grouping, glyphs.size) }
  claim if succeeds {
    copies.matches_copies(result.grouping, glyphs, labels, level)
  }

  claim if succeeds { copies.rebuilds_all(result, glyphs, level) }
  claim if succeeds { copies.has_computed_recipes(result, glyphs, level) }

  // No font can force many comparisons, as core/comparisons.stet explains.
  claim before is_same_identity(a, b) { may_test(a, b, :form_and_label, glyphs.size) }
  claim before ranking.sorted_positions(identities, fingerprints) {
    may_sort(identities, fingerprints, :form_and_label)
  }

  claim never uses is_earlier_identity except [ranking.sorted_positions]

  labeling.check_count(labels, glyphs.size)
  key = new_run_key()
  copies.find(
    glyphs,
    labels,
    level,
    identity => fingerprint.of_labeled(key, identity.form, identity.label),
  )
}

// Returns the glyph that the recipe makes from this one. Point k of each contour is point start + k
// of its source (start - k if backward), going round the loop, and then turned and moved.
pub fn follow_recipe(recipe: Recipe, glyph: [Contour]) -> Glyph fails Misfit {
  claim succeeds == can_follow(recipe, glyph)
  claim if succeeds { makes(recipe, glyph, result) }

  follow(recipe, glyph)
}

// Returns the same loop of points, with the start and the direction that put it first in order.
pub fn canonical_contour(points: [Point]) -> Contour {
  claim result == contour.canonical(points)

  contour.canonicalize(points)
}

// Returns the glyph's canonical contours in order, the shortest first.
//
// Careful: this is for comparing and not for drawing. It forgets which way each contour ran, which
// is how a font marks a hole.
pub fn canonical_glyph(glyph: [Contour]) -> Glyph {
  claim outline.is_form_of(result, glyph)

  outline.canonicalize(glyph)
}

// Draws a key at random. Fingerprints can only be compared if they were made with the same key.
pub fn new_run_key() -> RunKey uses Random.bytes {
  claim last Random.bytes returned drawn and fingerprint.is_made_of(result, drawn)

  fingerprint.new_key()
}

// Returns a hash of the contour's canonical form. Different contours may share one by chance.
pub fn contour_fingerprint(key: RunKey, points: [Point]) -> u64 {
  claim result == fingerprint.contour_hash(key, 0, canonical_contour(points))

  fingerprint.of_contour(key, canonical_contour(points))
}

// Returns a hash of the glyph's canonical form. Different outlines may share one by chance.
pub fn glyph_fingerprint(key: RunKey, glyph: [Contour]) -> u64 {
  claim result == fingerprint.glyph_hash(key, canonical_glyph(glyph))

  fingerprint.of_glyph(key, canonical_glyph(glyph))
}
