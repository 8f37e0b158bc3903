// A program that uses the package. It works out which outlines a small font has to store.

import glyphdedup { Contour, Glyph, Point }

fn polygon(corners: [(i32, i32)]) -> Contour {
  corners.map(((x, y)) => Point { x, y, on_curve: true })
}

fn main() {
  // Three designers drew the same T, from different corners and in different directions.
  font: List<(Text, Glyph)> = [
    ("Latin T", [polygon([(4, 0), (4, 8), (0, 8), (0, 9), (9, 9), (9, 8), (5, 8), (5, 0)])]),
    ("Latin I", [polygon([(4, 0), (4, 9), (5, 9), (5, 0)])]),
    ("Greek Tau", [polygon([(0, 9), (9, 9), (9, 8), (5, 8), (5, 0), (4, 0), (4, 8), (0, 8)])]),
    ("Cyrillic Te", [polygon([(5, 0), (5, 8), (9, 8), (9, 9), (0, 9), (0, 8), (4, 8), (4, 0)])]),
    ("Greek Iota", [polygon([(5, 9), (4, 9), (4, 0), (5, 0)])]),
    ("Hyphen", [polygon([(2, 4), (2, 5), (7, 5), (7, 4)])]),
  ]

  grouping = glyphdedup.group_glyphs(font.map(((_, glyph)) => glyph))

  for index, (name, _) in font {
    kept = grouping.groups[grouping.group_of[index]][0]
    Console.print(if kept == index { "{name}: stored" } else { "{name}: points at {font[kept].0}" })
  }

  Console.print("{font.size} glyphs need {grouping.groups.size} outlines")
}
