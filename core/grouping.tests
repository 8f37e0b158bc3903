import ./model { plain_groups }
import ./samples { on, small_glyphs }

test "colliding fingerprints neither merge nor split a group" {
  glyphs = small_glyphs(2)
  bucket_count = each(1, 2, 3)
  grouping = group(glyphs, form => u64(form.sum(points => points.size) % bucket_count))
  expect grouping.groups == plain_groups(glyphs)
}

test "the caller chooses what a form is" {
  glyphs: List<Contours> = [[[on(1, 1)], [on(2, 2)]], [[on(2, 2)]], [[on(1, 1)], []]]
  grouping = group_by_form(glyphs, glyph => copy glyph[..1], _ => 0)
  expect grouping == Grouping { groups: [[0, 2], [1]], group_of: [0, 1, 0] }
}
