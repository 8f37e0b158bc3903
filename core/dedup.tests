import random
import ./model { plain_groups }
import ./samples { colliding_fingerprint, on, similar_labels, small_glyphs }

test "colliding fingerprints neither merge nor split a group" {
  glyphs = small_glyphs(2)
  count = each(1, 2, 3)
  grouping = group_by_outline(glyphs, none, identity => colliding_fingerprint(identity.form, count))
  expect grouping.groups == plain_groups(glyphs)
}

test "colliding fingerprints don't merge glyphs whose labels differ" {
  var rng = random.new(1)
  glyphs = small_glyphs(2)
  labels = similar_labels(glyphs.size, edit rng)
  expect group_by_outline(glyphs, labels, _ => 0).groups == plain_groups(glyphs, labels)
}

test "any fingerprints give the model's groups, wherever the repeats and collisions fall" (
  picks: List<u8>,
  fingerprints: [u64; 5],
  seed: u32,
) {
  var rng = random.new(seed)
  outlines = small_glyphs(1)
  glyphs = picks.map(pick => outlines[Int(pick) % outlines.size])
  labels = similar_labels(glyphs.size, edit rng)
  grouping = group_by_outline(glyphs, labels, identity => {
    fingerprints[identity.form.sum(points => points.size) + identity.label.size]
  })

  expect grouping.groups == plain_groups(glyphs, labels)
}

test "fingerprints that differ but overfill the table don't split a group" {
  dots: List<Glyph> = List.filled_by(600, at => [[on(i32(at % 300), 0)]])
  grouping = group_by_outline(dots, none, identity => u64(identity.form[0][0].x) << 32)
  expect grouping.group_of == List.filled_by(600, at => at % 300)
}

test "the caller chooses what a form is" {
  glyphs: List<Glyph> = [[[on(1, 1)], [on(2, 2)]], [[on(2, 2)]], [[on(1, 1)], []]]
  grouping = group_by_form(glyphs, none, glyph => copy glyph[..1], _ => 0)
  expect grouping == Grouping { groups: [[0, 2], [1]], group_of: [0, 1, 0] }
}
