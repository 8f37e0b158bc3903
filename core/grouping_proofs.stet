// Why two groupings that join the same glyphs are equal.

part of grouping

// Once it's settled which glyphs share a group, there's only one way to number and list the groups.
pub proof fn only_one_grouping(first: Grouping, second: Grouping, count: Int) {
  require is_partition(first, count), is_partition(second, count)
  require joins_the_same(first, second, count)
  claim first == second

  numbers_agree(first, second, count, count)

  prove every number in 0..first.groups.size { first.groups[number] == second.groups[number] } by {
    only_one_ascending_order(first.groups[number], second.groups[number])
  }
}

spec fn joins_the_same(first: Grouping, second: Grouping, count: Int) -> Bool {
  first.group_of.size == count and second.group_of.size == count and every a in 0..count {
    every b in 0..count {
      (first.group_of[a] == first.group_of[b]) == (second.group_of[a] == second.group_of[b])
    }
  }
}

proof fn numbers_agree(first: Grouping, second: Grouping, count: Int, done: Int) {
  require is_partition(first, count), is_partition(second, count), 0 <= done <= count
  require joins_the_same(first, second, count)
  decreases done
  claim every glyph in 0..done { first.group_of[glyph] == second.group_of[glyph] }

  if done > 0 {
    numbers_agree(first, second, count, done - 1)
    (a, b) = (first.group_of[done - 1], second.group_of[done - 1])
    if a < b { lower_group_has_earlier_glyph(second, count, done - 1, a) }
    if b < a { lower_group_has_earlier_glyph(first, count, done - 1, b) }
  }
}

proof fn lower_group_has_earlier_glyph(grouping: Grouping, count: Int, glyph: Int, number: Int) {
  require is_partition(grouping, count), 0 <= glyph < count, 0 <= number < grouping.group_of[glyph]
  claim any earlier in 0..glyph { grouping.group_of[earlier] == number }

  // Groups are in the order of their first glyphs.
  prove grouping.groups[number][0] < grouping.groups[grouping.group_of[glyph]][0] <= glyph
}

proof fn only_one_ascending_order(first: [Int], second: [Int]) {
  require first.strictly_sorted((a, b) => a < b), second.strictly_sorted((a, b) => a < b)
  require every glyph in first { second.has(glyph) }
  require every glyph in second { first.has(glyph) }
  decreases first.size
  claim first == second

  if first.size > 0 and second.size > 0 { only_one_ascending_order(first[1..], second[1..]) }
}
