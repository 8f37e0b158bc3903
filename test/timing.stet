// How every script times a call on a font, and checks the groups that it returns.

import glyphdedup { Copies, Glyph, Grouping, Label, Level, Recipe }
import tasks

// Each font takes under a second, and would take far longer if any step were quadratic. This counts
// processor time, so that a busy machine doesn't fail the script.
pub const time_limit = 10s

// Finding turned copies puts each glyph in 16 poses, and takes up to 5 s as a script is built.
pub const copies_time_limit = 30s

// A font to time, and the group that each of its glyphs has to be put in.
pub data Trial { name: Str, font: [Glyph], labels: [Label]? = none, group_of: List<Int> }

pub data WrongGroups { font: Text }

// The `group_of` for a font that goes through `count` different glyphs again and again.
pub fn repeating(count: Size, font_size: Size) -> List<Int> {
  List.filled_by(font_size, index => index % count)
}

// Times `group_glyphs`, or `group_labeled_glyphs` if the font has labels.
pub fn Trial.time_groups(self, limit: Duration = time_limit) {
  @time_groups_by(limit, () => {
    labels = @labels else return glyphdedup.group_glyphs(@font)
    glyphdedup.group_labeled_glyphs(@font, labels) catch _ { panic("each glyph has a label") }
  })
}

// Times `find_copies`, or `find_labeled_copies` if the font has labels, and returns the recipes.
pub fn Trial.time_copies(self, level: Level, limit: Duration = copies_time_limit) -> List<Recipe> {
  @time_copies_by(level, limit, () => {
    labels = @labels else return glyphdedup.find_copies(@font, level)
    glyphdedup.find_labeled_copies(@font, labels, level) catch _ { panic("each glyph has a label") }
  })
}

// These two are the same, for a script that makes the call itself.
pub fn Trial.time_groups_by(self, limit: Duration, call: fn() -> Grouping) {
  @check(@timed("grouping", limit, call))
}

pub fn Trial.time_copies_by(
  self,
  level: Level,
  limit: Duration,
  call: fn() -> Copies,
) -> List<Recipe> {
  copies = @timed("finding {level.name} copies", limit, call)
  @check(copies.grouping)
  copies.recipes
}

// Prints how long the work took, or stops it and fails once it has used up its limit.
pub fn Trial.timed<T: Owned + Copy>(self, job: Str, limit: Duration, work: fn() -> T) -> T {
  start = Clock.monotonic()
  answer = tasks.isolated(tasks.Limits { cpu: :total(limit) }, work) catch report {
    Log.line("{@name}, {job}: stopped")
    fail report
  }

  elapsed = Clock.monotonic() - start
  points = @font.sum(glyph => glyph.sum(contour => contour.size))
  Console.print("{@name}, {job}: {@font.size} glyphs, {points} points, {elapsed.ms()} ms")
  answer
}

fn Trial.check(self, found: Grouping) {
  var groups = List<List<Int>>()
  for index, number in @group_of {
    if number == groups.size { groups.push([]) }
    groups[number].push(index)
  }

  if found.group_of != @group_of or found.groups != groups { fail WrongGroups { font: @name } }
}
