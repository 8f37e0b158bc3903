// Labels, which keep apart glyphs that would otherwise share a group.
//
// A function that takes `labels: [Label]?` is given one for each glyph, or none if the tool passed
// no labels. It then treats every glyph's label as empty.

pub type Label = List<Int>

// How many of each were passed.
pub data WrongLabelCount { glyphs: Int, labels: Int }

pub fn check_count(labels: [Label], glyph_count: Size) fails WrongLabelCount {
  claim succeeds == (labels.size == glyph_count)

  if labels.size != glyph_count {
    fail WrongLabelCount { glyphs: glyph_count, labels: labels.size }
  }
}

pub fn label_at(labels: [Label]?, index: Size) -> Label {
  proved require if labels is some(given) { index < given.size }

  if labels is some(given) { given[index] } else { [] }
}

// The rest of this file is only for the proofs.

pub spec fn has_count(labels: [Label]?, count: Int) -> Bool {
  if labels is some(given) { given.size == count } else { true }
}

pub spec fn same_label(labels: [Label]?, a: Int, b: Int) -> Bool {
  if labels is some(given) { given.get(a) == given.get(b) } else { true }
}
