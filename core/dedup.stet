// Groups glyphs in one pass, through a table of the fingerprints that it has seen. If fingerprints
// collide, it then has ranking.stet find the groups to join.

import ./grouping { Grouping, is_partition }
import ./identity { Identity, is_same_identity }
import ./labeling { Label, has_count, label_at, same_label }
import ./lookup { Lookup }
import ./outline { form_decides_outline, same_outline }
import ./ranking { ranks_of }
import ./shape { Glyph }

// Groups the glyphs that have the same outline and the same label.
pub fn group_by_outline(
  glyphs: [Glyph],
  labels: [Label]?,
  fingerprint_of: pure fn(Identity) -> u64,
) -> Grouping {
  proved require has_count(labels, glyphs.size)
  claim is_partition(result, glyphs.size)
  claim matches_outlines(result, glyphs, labels)

  grouping = group_by_form(glyphs, labels, glyph => outline.canonicalize(glyph), fingerprint_of)

  prove every a in 0..glyphs.size {
    every b in 0..glyphs.size {
      (grouping.group_of[a] == grouping.group_of[b])
        == (same_outline(glyphs[a], glyphs[b]) and same_label(labels, a, b))
    }
  } by {
    form_decides_outline(
      glyphs[a],
      outline.canonicalize(glyphs[a]),
      glyphs[b],
      outline.canonicalize(glyphs[b]),
    )
  }

  grouping
}

// Each glyph is compared with one group at most, which its fingerprint finds, and otherwise starts
// a new one. Crafted fingerprints can split a group that way, and then one sort finds the parts to
// join. So they never change the answer, and can't make the time quadratic.
pub fn group_by_form(
  glyphs: [Glyph],
  labels: [Label]?,
  form_of: pure fn(Glyph) -> Glyph,
  fingerprint_of: pure fn(Identity) -> u64,
) -> Grouping {
  proved require has_count(labels, glyphs.size)
  claim is_partition(result, glyphs.size)
  claim every a in 0..glyphs.size {
    every b in 0..glyphs.size {
      (result.group_of[a] == result.group_of[b])
        == (form_of(glyphs[a]) == form_of(glyphs[b]) and same_label(labels, a, b))
    }
  }

  // The public calls' claims on comparisons rest on these, and comparisons.stet explains them.
  claim before is_same_identity(a, b) { fingerprint_of(a) == fingerprint_of(b) }
  claim before ranking.sorted_positions(identities, fingerprints) {
    every at, identity in identities { fingerprints.get(at) == fingerprint_of(identity) }
  }

  claim is_same_identity.calls.size <= 2 * glyphs.size
  claim ranking.sorted_positions.calls.size <= 1

  var grouping = Grouping { groups: [], group_of: [] }
  grouping.group_of.reserve(glyphs.size)

  // These have an identity and a fingerprint for each group.
  var identities = List<Identity>(), lookup = Lookup.new(glyphs.size)
  for index, glyph in glyphs {
    invariant is_partition(grouping, index) and identities.size == grouping.groups.size
    invariant every done in 0..index {
      identities[grouping.group_of[done]].form == form_of(glyphs[done])
        and identities[grouping.group_of[done]].label == label_at(labels, done)
    }

    invariant lookup.fingerprints.size == identities.size
    invariant every number, identity in identities {
      lookup.fingerprints[number] == fingerprint_of(identity)
    }

    invariant is_same_identity.calls.size <= index

    identity = Identity { form: form_of(glyph), label: label_at(labels, index) }
    fingerprint = fingerprint_of(identity)
    if lookup.find(fingerprint) is some(number) and is_same_identity(identities[number], identity) {
      grouping.add(number)
    } else {
      lookup.push(fingerprint)
      grouping.add(identities.size)
      identities.push(identity)
    }
  }

  if lookup.is_complete {
    grouping
  } else {
    grouping.joined(ranks_of(identities, lookup.fingerprints))
  }
}

// The rest of this file is only for the proofs.

// Two glyphs share a group exactly when they have the same outline and the same label.
pub spec fn matches_outlines(grouping: Grouping, glyphs: [Glyph], labels: [Label]?) -> Bool {
  grouping.group_of.size == glyphs.size and every a in 0..glyphs.size {
    every b in 0..glyphs.size {
      (grouping.group_of[a] == grouping.group_of[b])
        == (same_outline(glyphs[a], glyphs[b]) and same_label(labels, a, b))
    }
  }
}
