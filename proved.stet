// The results that aren't claims on one function. Most compare several of a user's calls, and the
// others check a definition that the claims rest on. Nothing needs to call them.

must be proved

import ./glyphdedup {
  Glyph, Label, Level, Point, Recipe, RunKey, canonical_contour, canonical_glyph,
}
import ./core/contour { canonical, canonical_decides_loop, same_loop }
import ./core/fingerprint { label_steps_collide, only_siphash_can_collide, siphash_collides }
import ./core/grouping { only_one_grouping }
import ./core/matching { least_form_decides_copy }
import ./core/outline {
  canonical_contours, contours_decide_outline, form_decides_outline, same_outline,
}
import ./core/pose { is_copy, least_form }
import ./core/recipe { following_gives_what_it_makes, makes }
import ./core/rotation { rotated }

// ---- Canonical forms ----

pub proof fn start_and_direction_are_ignored(points: [Point], start: Int, other: [Point]) {
  require 0 <= start <= points.size
  require other == points[start..] + points[..start] or other == points.reversed()
  claim canonical_contour(other) == canonical_contour(points)

  prove other == rotated(points, start) or other == rotated(points.reversed(), 0)

  canonical_decides_loop(points, other)
}

pub proof fn canonical_contour_is_unchanged(points: [Point]) {
  claim canonical_contour(canonical_contour(points)) == canonical_contour(points)

  canonical_decides_loop(points, canonical_contour(points))
}

pub proof fn canonical_contour_keeps_the_loop(points: [Point]) {
  claim same_loop(points, canonical_contour(points))
}

// This doesn't use `same_loop`, so it would catch a slip in what that means.
pub proof fn canonical_contour_keeps_every_point(points: [Point]) {
  claim is_permutation(canonical_contour(points), points)
}

pub proof fn only_the_same_loop_has_the_same_form(a: [Point], b: [Point]) {
  claim (canonical_contour(a) == canonical_contour(b)) == same_loop(a, b)

  canonical_decides_loop(a, b)
}

pub proof fn only_the_same_outline_has_the_same_form(a: Glyph, b: Glyph) {
  claim (canonical_glyph(a) == canonical_glyph(b)) == same_outline(a, b)

  form_decides_outline(a, canonical_glyph(a), b, canonical_glyph(b))
}

// Every rule about glyphs rests on `same_outline`, so these two check what it means. First, it
// isn't too loose: pointing a glyph at one with the same outline never loses a contour or adds one.
pub proof fn same_outline_keeps_every_contour(a: Glyph, b: Glyph) {
  require same_outline(a, b)
  claim a.size == b.size
  claim every points in a {
    any other in b { same_loop(points, other) }
  }

  contours_decide_outline(a, b)
}

// Second, it isn't too strict: each contour can be stored another way, and then put in any order.
pub proof fn same_outline_ignores_storage(glyph: Glyph, respelled: Glyph, shuffled: Glyph) {
  require respelled.size == glyph.size, is_permutation(respelled, shuffled)
  require every at in 0..glyph.size { same_loop(glyph[at], respelled[at]) }
  claim same_outline(glyph, shuffled)

  prove every at in 0..glyph.size { canonical(glyph[at]) == canonical(respelled[at]) } by {
    canonical_decides_loop(glyph[at], respelled[at])
  }

  prove canonical_contours(glyph) == canonical_contours(respelled)

  contours_decide_outline(glyph, shuffled)
}

// ---- Fingerprints ----

pub proof fn same_loop_has_the_same_fingerprint(key: RunKey, a: [Point], b: [Point]) {
  require same_loop(a, b)
  claim glyphdedup.contour_fingerprint(key, a) == glyphdedup.contour_fingerprint(key, b)

  canonical_decides_loop(a, b)
}

pub proof fn same_outline_has_the_same_fingerprint(key: RunKey, a: Glyph, b: Glyph) {
  require same_outline(a, b)
  claim glyphdedup.glyph_fingerprint(key, a) == glyphdedup.glyph_fingerprint(key, b)

  only_the_same_outline_has_the_same_form(a, b)
}

// No font can give two outlines one fingerprint by exploiting the way that they're fed to SipHash.
pub proof fn different_outlines_collide_only_if_siphash_does(key: RunKey, a: Glyph, b: Glyph) {
  require not same_outline(a, b)
  require glyphdedup.glyph_fingerprint(key, a) == glyphdedup.glyph_fingerprint(key, b)
  claim siphash_collides(key, canonical_glyph(a), canonical_glyph(b))

  only_the_same_outline_has_the_same_form(a, b)
  only_siphash_can_collide(key, canonical_glyph(a), canonical_glyph(b))
}

// SipHash is given all of a contour, so two that differ can only collide if it does.
pub proof fn different_contours_hash_different_bytes(a: [Point], b: [Point]) {
  claim if fingerprint.encode(a) == fingerprint.encode(b) { a == b }
}

// Glyphs that aren't copies can't be crafted to have one fingerprint either.
pub proof fn only_copies_share_a_fingerprint_unless_siphash_collides(
  key: RunKey,
  a: Glyph,
  b: Glyph,
  level: Level,
) {
  require not is_copy(a, b, level)
  require fingerprint.of_glyph(key, least_form(a, level))
    == fingerprint.of_glyph(key, least_form(b, level))
  claim siphash_collides(key, least_form(a, level), least_form(b, level))

  least_form_decides_copy(a, b, level)
  only_siphash_can_collide(key, least_form(a, level), least_form(b, level))
}

// No font can give two labeled forms one fingerprint by exploiting the way that they're fed to
// SipHash.
pub proof fn labeled_forms_collide_only_if_siphash_does(
  key: RunKey,
  a: Glyph,
  a_label: Label,
  b: Glyph,
  b_label: Label,
) {
  require a != b or a_label != b_label
  require fingerprint.of_labeled(key, a, a_label) == fingerprint.of_labeled(key, b, b_label)
  claim label_steps_collide(key, a, a_label, b, b_label) or (a != b and siphash_collides(key, a, b))

  if not label_steps_collide(key, a, a_label, b, b_label) {
    prove a_label == b_label  // The same bytes can only come from the same label.
    only_siphash_can_collide(key, a, b)
  }
}

// ---- Recipes ----

// Following any glyph's recipe on its group's kept glyph isn't refused, and gives that glyph back.
pub fn recipe_gives_back_its_glyph(glyphs: [Glyph], level: Level, index: Size) -> Bool {
  require index < glyphs.size
  claim succeeds and result

  copies = glyphdedup.find_copies(glyphs, level)
  kept = copies.grouping.groups[copies.grouping.group_of[index]][0]
  proof following_gives_what_it_makes(copies.recipes[index], glyphs[kept], glyphs[index])
  glyphdedup.follow_recipe(copies.recipes[index], glyphs[kept]) == glyphs[index]
}

// These two check what `makes` means, without restating it. First, no contour is lost or resized.
pub proof fn recipe_loses_no_contour(recipe: Recipe, glyph: Glyph, made: Glyph) {
  require makes(recipe, glyph, made)
  claim made.size == glyph.size
  claim every contour in 0..glyph.size {
    any at in 0..made.size {
      recipe.sources[at].contour == contour and made[at].size == glyph[contour].size
    }
  }

  pigeonhole_in_range(recipe.sources, source => source.contour, 0, glyph.size)
}

// Second, nothing is bent, scaled or moved on its own: any two points, even of different contours,
// are as far apart as the two that they came from.
pub proof fn recipe_keeps_distances(recipe: Recipe, glyph: Glyph, made: Glyph, i: Int, j: Int) {
  require makes(recipe, glyph, made), 0 <= i < made.size, 0 <= j < made.size
  claim every p in made[i] {
    every q in made[j] {
      any from_p in glyph[recipe.sources[i].contour] {
        any from_q in glyph[recipe.sources[j].contour] {
          spans(p, q) == spans(from_p, from_q) and p.on_curve == from_p.on_curve
        }
      }
    }
  }
}

// The shorter and the longer side of the box between two points.
spec fn spans(p: Point, q: Point) -> (Int, Int) {
  (wide, high) = (max(p.x - q.x, q.x - p.x), max(p.y - q.y, q.y - p.y))
  (min(wide, high), max(wide, high))
}

// ---- Labels ----

// Two glyphs share a group exactly when their labels are equal and they'd share one without labels.
pub fn labels_split_groups(glyphs: [Glyph], labels: [Label], a: Size, b: Size) -> Bool {
  require labels.size == glyphs.size, a < glyphs.size, b < glyphs.size
  claim succeeds and result

  labeled = glyphdedup.group_labeled_glyphs(glyphs, labels).group_of
  plain = glyphdedup.group_glyphs(glyphs).group_of
  (labeled[a] == labeled[b]) == (labels[a] == labels[b] and plain[a] == plain[b])
}

pub fn labels_split_copies(
  glyphs: [Glyph],
  labels: [Label],
  level: Level,
  a: Size,
  b: Size,
) -> Bool {
  require labels.size == glyphs.size, a < glyphs.size, b < glyphs.size
  claim succeeds and result

  labeled = glyphdedup.find_labeled_copies(glyphs, labels, level).grouping.group_of
  plain = glyphdedup.find_copies(glyphs, level).grouping.group_of
  (labeled[a] == labeled[b]) == (labels[a] == labels[b] and plain[a] == plain[b])
}

pub fn equal_labels_change_no_group(glyphs: [Glyph], label: Label) -> Bool {
  claim succeeds and result

  labeled = glyphdedup.group_labeled_glyphs(glyphs, List.filled(glyphs.size, label))
  plain = glyphdedup.group_glyphs(glyphs)
  proof only_one_grouping(labeled, plain, glyphs.size)
  labeled == plain
}

pub fn equal_labels_change_no_copy_or_recipe(glyphs: [Glyph], label: Label, level: Level) -> Bool {
  claim succeeds and result

  labeled = glyphdedup.find_labeled_copies(glyphs, List.filled(glyphs.size, label), level)
  plain = glyphdedup.find_copies(glyphs, level)
  proof only_one_grouping(labeled.grouping, plain.grouping, glyphs.size)
  labeled == plain
}

// Labels do no harm: pointing a glyph at the kept one changes neither its label nor any point.
pub fn kept_glyph_gives_back_label_and_points(
  glyphs: [Glyph],
  labels: [Label],
  level: Level,
  index: Size,
) -> Bool {
  require labels.size == glyphs.size, index < glyphs.size
  claim succeeds and result

  copies = glyphdedup.find_labeled_copies(glyphs, labels, level)
  kept = copies.grouping.groups[copies.grouping.group_of[index]][0]
  proof following_gives_what_it_makes(copies.recipes[index], glyphs[kept], glyphs[index])
  labels[kept] == labels[index]
    and glyphdedup.follow_recipe(copies.recipes[index], glyphs[kept]) == glyphs[index]
}
