// Groups the glyphs that are copies of each other, and gives each one a recipe.

import ./grouping { Grouping, group_by_form }
import ./matching { recipe_between }
import ./outline { Contours }
import ./pose { Level, least_form }
import ./recipe { Recipe, Source }

pub data Copies {
  // The first glyph of each group is the one that's kept.
  grouping: Grouping,
  // For each glyph, the recipe that makes it from its group's kept glyph.
  recipes: List<Recipe>,
}

pub fn find(glyphs: [Contours], level: Level, fingerprint_of: pure fn(Contours) -> u64) -> Copies {
  grouping = group_by_form(glyphs, glyph => least_form(glyph, level), fingerprint_of)

  var recipes = List<Recipe>()
  for index, glyph in glyphs {
    kept = grouping.groups[grouping.group_of[index]][0]
    if kept == index {
      recipes.push(unchanged(glyph.size))
    } else {
      recipes.push(recipe_between(glyphs[kept], glyph, level) else never)
    }
  }

  Copies { grouping, recipes }
}

// Most glyphs are kept, and this saves searching for their recipes.
fn unchanged(contour_count: Size) -> Recipe {
  sources = List.filled_by(contour_count, contour => Source { contour, start: 0 })
  Recipe { turn: 0, offset: (0, 0), direction: :forward, sources }
}
