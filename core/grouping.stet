// Sorts glyphs into groups, with a hash table of the canonical forms that have been seen.

import ./labeling { Label, has_count, label_at, same_label }
import ./lookup { Lookup }
import ./outline { form_decides_outline, same_outline }
import ./shape { Glyph }

// A glyph is named by its position in the input, and a group by its position in `groups`.
pub data Grouping {
  // The glyphs of each group in ascending order. Groups are in the order of their first glyphs.
  groups: List<List<Int>>,
  // The group of each glyph.
  group_of: List<Int>,
}

// What the glyphs of one group have in common. A form is only contours, written in a way that's the
// same for all the glyphs that match.
pub data Identity { form: Glyph, label: Label }

Identity is Ordered

// Groups the glyphs that have the same outline and the same label.
pub fn group(
  glyphs: [Glyph],
  labels: [Label]?,
  fingerprint_of: pure fn(Identity) -> u64,
) -> Grouping {
  proved require has_count(labels, glyphs.size)
  claim is_partition(result, glyphs.size)
  claim matches_outlines(result, glyphs, labels)
  claim before is_same_identity(a, b) { fingerprint_of(a) == fingerprint_of(b) }
  claim before sorted_numbers(identities, fingerprints) {
    every at, identity in identities { fingerprints.get(at) == fingerprint_of(identity) }
  }

  claim is_same_identity.calls.size <= 2 * glyphs.size
  claim sorted_numbers.calls.size <= 1

  grouping = group_by_form(glyphs, labels, glyph => outline.canonicalize(glyph), fingerprint_of)

  prove every a in 0..glyphs.size {
    every b in 0..glyphs.size {
      (grouping.group_of[a] == grouping.group_of[b])
        == (same_outline(glyphs[a], glyphs[b]) and same_label(labels, a, b))
    }
  } by {
    form_decides_outline(
      glyphs[a],
      outline.canonicalize(glyphs[a]),
      glyphs[b],
      outline.canonicalize(glyphs[b]),
    )
  }

  grouping
}

// Each glyph is compared with one group at most, which its fingerprint finds, and otherwise starts
// a new one. Crafted fingerprints can split a group that way, and then one sort finds the parts to
// join. So they never change the answer, and can't make the time quadratic.
pub fn group_by_form(
  glyphs: [Glyph],
  labels: [Label]?,
  form_of: pure fn(Glyph) -> Glyph,
  fingerprint_of: pure fn(Identity) -> u64,
) -> Grouping {
  proved require has_count(labels, glyphs.size)
  claim is_partition(result, glyphs.size)
  claim every a in 0..glyphs.size {
    every b in 0..glyphs.size {
      (result.group_of[a] == result.group_of[b])
        == (form_of(glyphs[a]) == form_of(glyphs[b]) and same_label(labels, a, b))
    }
  }

  claim before is_same_identity(a, b) { fingerprint_of(a) == fingerprint_of(b) }
  claim before sorted_numbers(identities, fingerprints) {
    every at, identity in identities { fingerprints.get(at) == fingerprint_of(identity) }
  }

  claim is_same_identity.calls.size <= 2 * glyphs.size
  claim sorted_numbers.calls.size <= 1

  var grouping = Grouping { groups: [], group_of: [] }
  grouping.group_of.reserve(glyphs.size)

  // These have an identity and a fingerprint for each group.
  var identities = List<Identity>(), lookup = Lookup.new(glyphs.size)
  for index, glyph in glyphs {
    invariant is_partition(grouping, index) and identities.size == grouping.groups.size
    invariant every done in 0..index {
      identities[grouping.group_of[done]].form == form_of(glyphs[done])
        and identities[grouping.group_of[done]].label == label_at(labels, done)
    }

    invariant lookup.fingerprints.size == identities.size
    invariant every number, identity in identities {
      lookup.fingerprints[number] == fingerprint_of(identity)
    }

    invariant is_same_identity.calls.size <= index

    identity = Identity { form: form_of(glyph), label: label_at(labels, index) }
    fingerprint = fingerprint_of(identity)
    if lookup.find(fingerprint) is some(number) and is_same_identity(identities[number], identity) {
      grouping.add(number)
    } else {
      lookup.push(fingerprint)
      grouping.add(identities.size)
      identities.push(identity)
    }
  }

  if lookup.is_complete {
    grouping
  } else {
    grouping.joined(ranks_of(identities, lookup.fingerprints))
  }
}

// Gives each identity the place in sorted order of the first one that's equal to it.
fn ranks_of(identities: [Identity], fingerprints: [u64]) -> List<Int> {
  proved require fingerprints.size == identities.size
  claim result.size == identities.size and every rank in result { 0 <= rank < identities.size }
  claim every a in 0..identities.size {
    every b in 0..identities.size {
      (result[a] == result[b]) == are_same(identities, fingerprints, a, b)
    }
  }

  claim before is_same_identity(a, b) { are_listed_alike(identities, fingerprints, a, b) }
  claim before sorted_numbers(given_identities, given_fingerprints) {
    given_identities == identities and given_fingerprints == fingerprints
  }

  claim is_same_identity.calls.size <= identities.size
  claim sorted_numbers.calls.size <= 1

  order = sorted_numbers(identities, fingerprints)
  proof each_number_comes_once(order, identities.size)
  var ranks = List.filled(identities.size, 0)
  for at, number in order {
    invariant is_same_identity.calls.size <= at
    invariant every i in 0..at { 0 <= ranks[order[i]] <= i }
    invariant every i in 0..at {
      every j in 0..at {
        (ranks[order[i]] == ranks[order[j]])
          == are_same(identities, fingerprints, order[i], order[j])
      }
    }

    proof if at > 0 { nothing_comes_between(identities, fingerprints, order, at) }
    ranks[number] = at
    previous = order.get(at - 1) else continue
    if fingerprints[previous] != fingerprints[number] { continue }
    if is_same_identity(identities[previous], identities[number]) {
      ranks[number] = ranks[previous]
    }
  }

  ranks
}

// Numbers the identities from 0, and sorts the numbers by fingerprint and then by identity.
fn sorted_numbers(identities: [Identity], fingerprints: [u64]) -> List<Int> {
  proved require fingerprints.size == identities.size
  claim is_permutation(result, range_list(0, identities.size))
  claim result.sorted((a, b) => comes_before(identities, fingerprints, a, b))
  claim before is_earlier_identity(a, b) { are_listed_alike(identities, fingerprints, a, b) }

  var numbers = List.filled_by(identities.size, number => number)
  prove numbers == range_list(0, identities.size)
  proof order_is_valid(identities, fingerprints, numbers)
  numbers.sort_with((a, b) => is_before(identities, fingerprints, a, b))
  numbers
}

fn is_before(identities: [Identity], fingerprints: [u64], a: Int, b: Int) -> Bool {
  require fingerprints.size == identities.size, 0 <= a < identities.size, 0 <= b < identities.size
  claim result == comes_before(identities, fingerprints, a, b)
  claim before is_earlier_identity(x, y) { are_listed_alike(identities, fingerprints, x, y) }

  if fingerprints[a] != fingerprints[b] { return fingerprints[a] < fingerprints[b] }
  is_earlier_identity(identities[a], identities[b])
}

// Comparisons are what colliding fingerprints cost. Make them all in these two, where claims can
// see them.
fn is_same_identity(a: Identity, b: Identity) -> Bool { a == b }

fn is_earlier_identity(a: Identity, b: Identity) -> Bool { a < b }

// Joins the groups that have the same rank.
fn Grouping.joined(self, ranks: [Int]) -> Grouping {
  proved require is_partition(self, @group_of.size) and ranks.size == @groups.size
  proved require every rank in ranks { 0 <= rank < ranks.size }
  claim is_partition(result, @group_of.size)
  claim every a in 0..@group_of.size {
    every b in 0..@group_of.size {
      (result.group_of[a] == result.group_of[b]) == (ranks[@group_of[a]] == ranks[@group_of[b]])
    }
  }

  var joined = Grouping { groups: [], group_of: [] }
  var numbers: List<Size?> = List.filled(ranks.size, none)  // The new group of each rank.
  for index, group in @group_of {
    // Each glyph so far is in its rank's group, and no two ranks have the same one.
    invariant every done in 0..index { numbers[ranks[@group_of[done]]] == joined.group_of[done] }
    invariant every rank, number in numbers {
      if number is some(taken) {
        taken < joined.groups.size and ranks[@group_of[joined.groups[taken][0]]] == rank
      }
    }

    number = numbers[ranks[group]] else joined.groups.size
    numbers[ranks[group]] = number
    joined.add(number)
  }

  joined
}

// Puts the next glyph in a group, which is a new one if `number` is just past the last.
fn Grouping.add(edit self, number: Int) {
  require 0 <= number <= @groups.size
  claim @group_of == old @group_of + [number]
  claim @groups.size == max(old @groups.size, number + 1)
  claim if is_partition(old self, old @group_of.size) { is_partition(self, @group_of.size) }

  if number == @groups.size { @groups.push([]) }
  @groups[number].push(@group_of.size)
  @group_of.push(number)
}

// The rest of this file is only for the proofs.

spec fn are_same(identities: [Identity], fingerprints: [u64], a: Int, b: Int) -> Bool {
  fingerprints.get(a) == fingerprints.get(b) and identities.get(a) == identities.get(b)
}

spec fn comes_before(identities: [Identity], fingerprints: [u64], a: Int, b: Int) -> Bool {
  opaque

  0 <= a < identities.size
    and 0 <= b < identities.size
    and fingerprints.size == identities.size
    and if fingerprints[a] != fingerprints[b] {
      fingerprints[a] < fingerprints[b]
    } else {
      identities[a] < identities[b]
    }
}

proof fn each_number_comes_once(order: [Int], count: Int) {
  require count >= 0, is_permutation(order, range_list(0, count))
  claim order.size == count and every number in order { 0 <= number < count }
  claim every number in 0..count { order.has(number) }
  claim order.all_distinct(number => number)
}

// A sort needs this. Without it, the prover only finds it by a long search.
proof fn order_is_valid(identities: [Identity], fingerprints: [u64], numbers: [Int]) {
  require fingerprints.size == identities.size,
    every number in numbers { 0 <= number < identities.size }
  claim is_strict_weak_order(numbers, (a, b) => comes_before(identities, fingerprints, a, b))
}

// In sorted order, equal identities are next to each other.
proof fn nothing_comes_between(identities: [Identity], fingerprints: [u64], order: [Int], at: Int) {
  require fingerprints.size == identities.size, 0 < at < order.size
  require every number in order { 0 <= number < identities.size }
  require order.sorted((a, b) => comes_before(identities, fingerprints, a, b))
  claim every earlier in 0..at {
    if are_same(identities, fingerprints, order[earlier], order[at]) {
      are_same(identities, fingerprints, order[at - 1], order[at])
    }
  }
}

// Whether both identities are listed, with the same fingerprint.
spec fn are_listed_alike(
  identities: [Identity],
  fingerprints: [u64],
  a: Identity,
  b: Identity,
) -> Bool {
  any i in 0..identities.size {
    any j in 0..identities.size {
      identities[i] == a and identities[j] == b and fingerprints.get(i) == fingerprints.get(j)
    }
  }
}

// Each of `count` glyphs is listed once, in the group that `group_of` names, and nothing else is.
pub spec fn is_partition(grouping: Grouping, count: Int) -> Bool {
  groups = grouping.groups
  grouping.group_of.size == count
    and (every glyph, number in grouping.group_of {
      0 <= number < groups.size and groups[number].has(glyph)
    })
    and (every number, members in groups {
      members.size > 0
        and members.strictly_sorted((a, b) => a < b)
        and every glyph in members { 0 <= glyph < count and grouping.group_of[glyph] == number }
    })
    and groups.strictly_sorted((a, b) => (a.first() else 0) < (b.first() else 0))
}

// Two glyphs share a group exactly when they have the same outline and the same label.
pub spec fn matches_outlines(grouping: Grouping, glyphs: [Glyph], labels: [Label]?) -> Bool {
  grouping.group_of.size == glyphs.size and every a in 0..glyphs.size {
    every b in 0..glyphs.size {
      (grouping.group_of[a] == grouping.group_of[b])
        == (same_outline(glyphs[a], glyphs[b]) and same_label(labels, a, b))
    }
  }
}

// Once it's settled which glyphs share a group, there's only one way to number and list the groups.
pub proof fn only_one_grouping(first: Grouping, second: Grouping, count: Int) {
  require is_partition(first, count), is_partition(second, count)
  require joins_the_same(first, second, count)
  claim first == second

  numbers_agree(first, second, count, count)

  prove every number in 0..first.groups.size { first.groups[number] == second.groups[number] } by {
    only_one_ascending_order(first.groups[number], second.groups[number])
  }
}

spec fn joins_the_same(first: Grouping, second: Grouping, count: Int) -> Bool {
  first.group_of.size == count and second.group_of.size == count and every a in 0..count {
    every b in 0..count {
      (first.group_of[a] == first.group_of[b]) == (second.group_of[a] == second.group_of[b])
    }
  }
}

proof fn numbers_agree(first: Grouping, second: Grouping, count: Int, done: Int) {
  require is_partition(first, count), is_partition(second, count), 0 <= done <= count
  require joins_the_same(first, second, count)
  decreases done
  claim every glyph in 0..done { first.group_of[glyph] == second.group_of[glyph] }

  if done > 0 {
    numbers_agree(first, second, count, done - 1)
    (a, b) = (first.group_of[done - 1], second.group_of[done - 1])
    if a < b { lower_group_has_earlier_glyph(second, count, done - 1, a) }
    if b < a { lower_group_has_earlier_glyph(first, count, done - 1, b) }
  }
}

proof fn lower_group_has_earlier_glyph(grouping: Grouping, count: Int, glyph: Int, number: Int) {
  require is_partition(grouping, count), 0 <= glyph < count, 0 <= number < grouping.group_of[glyph]
  claim any earlier in 0..glyph { grouping.group_of[earlier] == number }

  // Groups are in the order of their first glyphs.
  prove grouping.groups[number][0] < grouping.groups[grouping.group_of[glyph]][0] <= glyph
}

proof fn only_one_ascending_order(first: [Int], second: [Int]) {
  require first.strictly_sorted((a, b) => a < b), second.strictly_sorted((a, b) => a < b)
  require every glyph in first { second.has(glyph) }
  require every glyph in second { first.has(glyph) }
  decreases first.size
  claim first == second

  if first.size > 0 and second.size > 0 { only_one_ascending_order(first[1..], second[1..]) }
}
