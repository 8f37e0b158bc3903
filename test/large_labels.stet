// Times the calls that take labels, on large fonts and on labels that are crafted to be slow. It
// fails if a font isn't grouped as it should be, or takes too long.

import glyphdedup { Glyph, Label }
import random
import ./sample_fonts { has_bit, line, max_glyphs, merged_glyphs, on, ordinary_outlines }
import ./timing { Trial, repeating }

// Builds a font that repeats `count` different labeled glyphs, and times both calls on it.
fn try_labeled_font(name: Str, count: Size, size: Size, labeled_at: fn(Int) -> (Glyph, Label)) {
  var font = List<Glyph>(), labels = List<Label>()
  for index in 0..size {
    (glyph, label) = labeled_at(index % count)
    font.push(glyph)
    labels.push(label)
  }

  trial = Trial { name, font, labels: labels[..], group_of: repeating(count, size) }
  trial.time_groups()
  _ = trial.time_copies(:moved)
}

fn main() {
  var rng = random.new(1)

  ordinary = ordinary_outlines(edit rng)
  try_labeled_font(
    "ordinary, with widths",
    ordinary.size,
    max_glyphs,
    index => (ordinary[index], [500 + index % 13]),
  )

  // These would collide if a fingerprint left out the outline, or any part of the label.
  try_labeled_font(
    "merged, with one label",
    merged_glyphs,
    merged_glyphs,
    index => ([[on(0, 0), on(index, 0)]], [500]),
  )
  try_labeled_font(
    "merged, alike but for a label's high bits",
    merged_glyphs,
    merged_glyphs,
    index => ([], [index << 32]),
  )
  try_labeled_font("alike but for a label's last number", max_glyphs, max_glyphs, index => {
    ([line(20)], List.filled(99, 0) + [index])
  })

  try_labeled_font("alike but for the order of a label", max_glyphs, max_glyphs, index => {
    ([line(20)], List.filled_by(32, at => if has_bit(index, at / 2) { at ^ 1 } else { at }))
  })

  try_labeled_font("long labels", 3, 6, index => ([], List.filled(999_999, 0) + [index]))
}
