// Times the calls that take labels, on large fonts and on labels that are crafted to be slow. It
// fails if a font isn't grouped as it should be, or takes too long.

import glyphdedup { Glyph, Label }
import random
import ./timing {
  check_groups, copies_time_limit, has_bit, line, max_glyphs, merged_glyphs, on, ordinary_outlines,
  time_limit, timed,
}

// Times both calls that take labels, on a font that repeats `count` different labeled glyphs.
fn time_labels(name: Str, count: Size, size: Size, labeled_at: fn(Int) -> (Glyph, Label)) {
  var font = List<Glyph>(), labels = List<Label>()
  for index in 0..size {
    (glyph, label) = labeled_at(index % count)
    font.push(glyph)
    labels.push(label)
  }

  grouping = timed(name, font, time_limit, () => {
    glyphdedup.group_labeled_glyphs(font, labels) catch _ { panic("each glyph has a label") }
  })

  check_groups(grouping.group_of, count)

  copies = timed("{name}, finding moved copies", font, copies_time_limit, () => {
    glyphdedup.find_labeled_copies(font, labels, :moved) catch _ { panic("each glyph has a label") }
  })

  check_groups(copies.grouping.group_of, count)
}

fn main() {
  var rng = random.new(1)

  ordinary = ordinary_outlines(edit rng)
  time_labels(
    "ordinary, with widths",
    ordinary.size,
    max_glyphs,
    index => (ordinary[index], [500 + index % 13]),
  )

  // These would collide if a fingerprint left out the outline, or any part of the label.
  time_labels(
    "merged, with one label",
    merged_glyphs,
    merged_glyphs,
    index => ([[on(0, 0), on(index, 0)]], [500]),
  )
  time_labels(
    "merged, alike but for a label's high bits",
    merged_glyphs,
    merged_glyphs,
    index => ([], [index << 32]),
  )
  time_labels("alike but for a label's last number", max_glyphs, max_glyphs, index => {
    ([line(20)], List.filled(99, 0) + [index])
  })

  time_labels("alike but for the order of a label", max_glyphs, max_glyphs, index => {
    ([line(20)], List.filled_by(32, at => if has_bit(index, at / 2) { at ^ 1 } else { at }))
  })

  time_labels("long labels", 3, 6, index => ([], List.filled(999_999, 0) + [index]))
}
