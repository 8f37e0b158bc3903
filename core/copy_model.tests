// A slow way to find copies, written from the definition of a recipe. It tries every turn,
// direction, offset, source and start, and calls nothing of the real code.

import ./copies { Copies }
import ./grouping { Grouping }
import ./labeling { Label }
import ./model { labels_agree }
import ./pose { Level }
import ./recipe { Direction, Recipe, Source }
import ./shape { Glyph, Point }

// Tries to make each glyph from the first of every group so far, and then from itself.
pub fn plain_copies(glyphs: [Glyph], level: Level, labels: [Label]? = none) -> Copies {
  var groups = List<List<Int>>(), group_of = List<Int>(), recipes = List<Recipe>()
  for index, glyph in glyphs {
    found = groups.find_where(members => {
      labels_agree(labels, members[0], index)
        and plain_recipe(glyphs[members[0]], glyph, level) is not none
    })

    number = found else groups.size
    if found is none { groups.push([]) }
    groups[number].push(index)
    group_of.push(number)
    recipes.push(plain_recipe(glyphs[groups[number][0]], glyph, level) else panic("it's a copy"))
  }

  Copies { grouping: Grouping { groups, group_of }, recipes }
}

// The preferred recipe that makes `made` from `kept`, if there's any.
pub fn plain_recipe(kept: Glyph, made: Glyph, level: Level) -> Recipe? {
  if kept.size != made.size { return none }
  for turn in 0..if level == :turned { 8 } else { 1 } {
    for direction in [Direction.forward, Direction.backward] {
      for offset in possible_offsets(kept, made, level, turn) {
        if completed(Recipe { turn, offset, direction, sources: [] }, kept, made) is some(found) {
          return found
        }
      }
    }
  }

  none
}

// The first point that's made has to come from one of the kept glyph's points.
fn possible_offsets(kept: Glyph, made: Glyph, level: Level, turn: Int) -> List<(Int, Int)> {
  if level == :in_place { return [(0, 0)] }
  first = made.first_where(points => not points.is_empty()) else return [(0, 0)]
  kept.flat_map(points => points.map(point => {
    (x, y) = plain_turn(point, turn)
    (first[0].x - x, first[0].y - y)
  }))
}

fn completed(take recipe: Recipe, kept: Glyph, made: Glyph) -> Recipe? {
  for wanted in made { recipe.sources.push(try lowest_source(recipe, kept, wanted)) }
  recipe
}

fn lowest_source(recipe: Recipe, kept: Glyph, wanted: [Point]) -> Source? {
  for contour, points in kept {
    if points.size != wanted.size or recipe.sources.any(used => used.contour == contour) {
      continue
    }

    for start in 0..max(points.size, 1) {
      if fits(recipe, points, start, wanted) { return Source { contour, start } }
    }
  }

  none
}

fn fits(recipe: Recipe, points: [Point], start: Int, wanted: [Point]) -> Bool {
  every k, point in wanted {
    at = if recipe.direction == :forward { start + k } else { start - k }
    source = points[at.floor_mod(points.size)]
    (x, y) = plain_turn(source, recipe.turn)
    point.x == x + recipe.offset.0
      and point.y == y + recipe.offset.1
      and point.on_curve == source.on_curve
  }
}

pub fn plain_turn(point: Point, turn: Int) -> (Int, Int) {
  (x, y) = (Int(point.x), Int(point.y))
  [(x, y), (-x, y), (x, -y), (-x, -y), (y, x), (-y, x), (y, -x), (-y, -x)][turn]
}
