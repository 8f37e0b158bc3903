import ./model { plain_groups }
import ./samples { small_glyphs }

test "colliding fingerprints neither merge nor split a group" {
  glyphs = small_glyphs(2)
  bucket_count = each(1, 2, 3)
  grouping = group(glyphs, form => u64(form.sum(points => points.size) % bucket_count))
  expect grouping.groups == plain_groups(glyphs)
}
