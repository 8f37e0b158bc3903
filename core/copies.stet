// Groups the glyphs that are copies of each other, and gives each one a recipe.

import ./dedup { group_by_form }
import ./grouping { Grouping, is_partition }
import ./identity { Identity }
import ./labeling { Label, has_count, same_label }
import ./matching { least_form_decides_copy, recipe_between }
import ./pose {
  Level, is_at_level, is_copy, least_among, least_form, pose_count, same_least_has_matching_pose,
}
import ./recipe { Recipe, Source, makes }
import ./shape { Glyph }

pub data Copies {
  // The first glyph of each group is the one that's kept.
  grouping: Grouping,
  // For each glyph, the recipe that makes it from its group's kept glyph.
  recipes: List<Recipe>,
}

pub fn find(
  glyphs: [Glyph],
  labels: [Label]?,
  level: Level,
  fingerprint_of: pure fn(Identity) -> u64,
) -> Copies {
  proved require has_count(labels, glyphs.size)
  claim is_partition(result.grouping, glyphs.size)
  claim matches_copies(result.grouping, glyphs, labels, level)
  claim rebuilds_all(result, glyphs, level)
  claim has_computed_recipes(result, glyphs, level)

  found = group_by_form(glyphs, labels, glyph => least_form(glyph, level), fingerprint_of)

  prove every a in 0..glyphs.size {
    every b in 0..glyphs.size {
      (found.group_of[a] == found.group_of[b])
        == (is_copy(glyphs[a], glyphs[b], level) and same_label(labels, a, b))
    }
  } by {
    least_form_decides_copy(glyphs[a], glyphs[b], level)
  }

  var recipes = List<Recipe>()
  for index, glyph in glyphs {
    invariant recipes.size == index
    invariant every done in 0..index {
      is_at_level(recipes[done], level)
        and makes(recipes[done], glyphs[kept_for(found, done)], glyphs[done])
    }

    invariant every done in 0..index {
      is_computed_recipe(recipes[done], glyphs, kept_for(found, done), done, level)
    }

    kept = found.groups[found.group_of[index]][0]
    if kept == index {
      recipes.push(unchanged(glyph))
    } else {
      proof same_least_has_matching_pose(glyphs[kept], glyph, level)
      recipes.push(recipe_between(glyphs[kept], glyph, level) else never)
    }
  }

  Copies { grouping: found, recipes }
}

// Most glyphs are kept, and this saves searching for their recipes.
fn unchanged(glyph: Glyph) -> Recipe {
  claim is_at_level(result, :in_place) and makes(result, glyph, glyph)

  sources = List.filled_by(glyph.size, contour => Source { contour, start: 0 })
  Recipe { turn: 0, offset: (0, 0), direction: :forward, sources }
}

// The rest of this file is only for the proofs.

// Two glyphs share a group exactly when one is a copy of the other and they have the same label.
pub spec fn matches_copies(
  found: Grouping,
  glyphs: [Glyph],
  labels: [Label]?,
  level: Level,
) -> Bool {
  found.group_of.size == glyphs.size and every a in 0..glyphs.size {
    every b in 0..glyphs.size {
      (found.group_of[a] == found.group_of[b])
        == (is_copy(glyphs[a], glyphs[b], level) and same_label(labels, a, b))
    }
  }
}

// Each glyph has a recipe at this level, which makes it from its group's kept glyph.
pub spec fn rebuilds_all(copies: Copies, glyphs: [Glyph], level: Level) -> Bool {
  copies.recipes.size == glyphs.size and every index, recipe in copies.recipes {
    kept = kept_for(copies.grouping, index)
    0 <= kept < glyphs.size
      and is_at_level(recipe, level)
      and makes(recipe, glyphs[kept], glyphs[index])
  }
}

// Each recipe is settled by its glyph, its group's kept glyph and the level, so labels and
// fingerprints have no say in it.
pub spec fn has_computed_recipes(copies: Copies, glyphs: [Glyph], level: Level) -> Bool {
  copies.recipes.size == glyphs.size and every index, recipe in copies.recipes {
    is_computed_recipe(recipe, glyphs, kept_for(copies.grouping, index), index, level)
  }
}

// Whether the recipe is the one that the code works out. This says nothing of which that is where
// several fit, so the rule for ties is only tested.
spec fn is_computed_recipe(
  recipe: Recipe,
  glyphs: [Glyph],
  kept: Int,
  index: Int,
  level: Level,
) -> Bool {
  0 <= kept < glyphs.size
    and 0 <= index < glyphs.size
    and if kept == index {
      recipe == unchanged(glyphs[index])
    } else {
      recipe_between(glyphs[kept], glyphs[index], level) is some(found) and recipe == found
    }
}

// The first glyph in this one's group, or -1 if there's none.
pub spec fn kept_for(found: Grouping, index: Int) -> Int {
  number = found.group_of.get(index) else return -1
  found.groups.get(number)?.first() else -1
}
