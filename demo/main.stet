// A program that uses the package. It works out which outlines a small font has to store, and
// which glyphs it can rebuild from others. Last, it keeps spaces apart by their widths.

import glyphdedup { Contour, Glyph, Label, Point, Recipe }

data NotRebuilt { name: Text }

fn polygon(corners: [(i32, i32)]) -> Contour {
  corners.map(((x, y)) => Point { x, y, on_curve: true })
}

fn main() {
  group_letters()
  rebuild_signs()
  group_spaces()
}

fn group_letters() {
  // Three designers drew the same T, from different corners and in different directions.
  font: List<(Text, Glyph)> = [
    ("Latin T", [polygon([(4, 0), (4, 8), (0, 8), (0, 9), (9, 9), (9, 8), (5, 8), (5, 0)])]),
    ("Latin I", [polygon([(4, 0), (4, 9), (5, 9), (5, 0)])]),
    ("Greek Tau", [polygon([(0, 9), (9, 9), (9, 8), (5, 8), (5, 0), (4, 0), (4, 8), (0, 8)])]),
    ("Cyrillic Te", [polygon([(5, 0), (5, 8), (9, 8), (9, 9), (0, 9), (0, 8), (4, 8), (4, 0)])]),
    ("Greek Iota", [polygon([(5, 9), (4, 9), (4, 0), (5, 0)])]),
    ("Hyphen", [polygon([(2, 4), (2, 5), (7, 5), (7, 4)])]),
  ]

  grouping = glyphdedup.group_glyphs(font.map(((_, glyph)) => glyph))

  for index, (name, _) in font {
    kept = grouping.groups[grouping.group_of[index]][0]
    Console.print(if kept == index { "{name}: stored" } else { "{name}: points at {font[kept].0}" })
  }

  Console.print("{font.size} glyphs need {grouping.groups.size} outlines")
}

fn rebuild_signs() {
  // The last three are the first one moved, mirrored and rotated.
  font: List<(Text, Glyph)> = [
    ("Left floor", [polygon([(0, 0), (0, 9), (1, 9), (1, 1), (4, 1), (4, 0)])]),
    ("Period", [polygon([(0, 0), (0, 1), (1, 1), (1, 0)])]),
    ("Raised floor", [polygon([(1, 14), (1, 6), (4, 6), (4, 5), (0, 5), (0, 14)])]),
    ("Right floor", [polygon([(4, 0), (0, 0), (0, 1), (3, 1), (3, 9), (4, 9)])]),
    ("Reversed not", [polygon([(0, 4), (9, 4), (9, 3), (1, 3), (1, 0), (0, 0)])]),
  ]

  copies = glyphdedup.find_copies(font.map(((_, glyph)) => glyph), :turned)

  for index, (name, glyph) in font {
    kept = copies.grouping.groups[copies.grouping.group_of[index]][0]
    recipe = copies.recipes[index]

    // A tool can make this check on the font that it's about to ship.
    if glyphdedup.follow_recipe(recipe, font[kept].1) != glyph { fail NotRebuilt { name } }

    Console.print(
      if kept == index { "{name}: stored" } else { "{name}: {font[kept].0}, {describe(recipe)}" }
    )
  }

  Console.print("{font.size} glyphs need {copies.grouping.groups.size} outlines")
}

fn group_spaces() {
  // None of these has a contour, so only their advance widths keep them apart.
  font: List<(Text, Int)> = [
    ("Zero width space", 0),
    ("Space", 651),
    ("En space", 1024),
    ("No-break space", 651),
  ]
  glyphs = List.filled(font.size, Glyph())
  labels: List<Label> = font.map(((_, width)) => [width])

  grouping = glyphdedup.group_labeled_glyphs(glyphs, labels)

  for index, (name, _) in font {
    kept = grouping.groups[grouping.group_of[index]][0]
    Console.print(if kept == index { "{name}: stored" } else { "{name}: points at {font[kept].0}" })
  }
}

fn describe(recipe: Recipe) -> Text {
  sources = recipe.sources.map(source => "{source.contour}@{source.start}").join(" ")
  "turn {recipe.turn}, offset {recipe.offset}, {recipe.direction.name}, {sources}"
}
