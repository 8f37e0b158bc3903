// The groups that a call returns, and the two ways to build them up. Those are `internal`, since
// users would get any `pub` method along with the type.

part grouping_proofs

// A glyph is named by its position in the input, and a group by its position in `groups`.
pub data Grouping {
  // The glyphs of each group in ascending order. Groups are in the order of their first glyphs.
  groups: List<List<Int>>,
  // The group of each glyph.
  group_of: List<Int>,
}

// Puts the next glyph in a group, which is a new one if `number` is just past the last.
internal fn Grouping.add(edit self, number: Int) {
  require 0 <= number <= @groups.size
  claim @group_of == old @group_of + [number]
  claim @groups.size == max(old @groups.size, number + 1)
  claim if is_partition(old self, old @group_of.size) { is_partition(self, @group_of.size) }

  if number == @groups.size { @groups.push([]) }
  @groups[number].push(@group_of.size)
  @group_of.push(number)
}

// Joins the groups that have the same rank.
internal fn Grouping.joined(self, ranks: [Int]) -> Grouping {
  proved require is_partition(self, @group_of.size) and ranks.size == @groups.size
  proved require every rank in ranks { 0 <= rank < ranks.size }
  claim is_partition(result, @group_of.size)
  claim every a in 0..@group_of.size {
    every b in 0..@group_of.size {
      (result.group_of[a] == result.group_of[b]) == (ranks[@group_of[a]] == ranks[@group_of[b]])
    }
  }

  var joined = Grouping { groups: [], group_of: [] }
  var numbers: List<Size?> = List.filled(ranks.size, none)  // The new group of each rank.
  for index, group in @group_of {
    // Each glyph so far is in its rank's group, and no two ranks have the same one.
    invariant every done in 0..index { numbers[ranks[@group_of[done]]] == joined.group_of[done] }
    invariant every rank, number in numbers {
      if number is some(taken) {
        taken < joined.groups.size and ranks[@group_of[joined.groups[taken][0]]] == rank
      }
    }

    number = numbers[ranks[group]] else joined.groups.size
    numbers[ranks[group]] = number
    joined.add(number)
  }

  joined
}

// The rest of this file is only for the proofs.

// Each of `count` glyphs is listed once, in the group that `group_of` names, and nothing else is.
pub spec fn is_partition(grouping: Grouping, count: Int) -> Bool {
  groups = grouping.groups
  grouping.group_of.size == count
    and (every glyph, number in grouping.group_of {
      0 <= number < groups.size and groups[number].has(glyph)
    })
    and (every number, members in groups {
      members.size > 0
        and members.strictly_sorted((a, b) => a < b)
        and every glyph in members { 0 <= glyph < count and grouping.group_of[glyph] == number }
    })
    and groups.strictly_sorted((a, b) => (a.first() else 0) < (b.first() else 0))
}
