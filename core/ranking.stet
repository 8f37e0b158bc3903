// Finds the equal identities in a list by sorting it, which colliding fingerprints can't make slow.

import ./identity { Identity, is_earlier_identity, is_same_identity }
import ./permutations { each_position_comes_once }

// Gives each identity the place in sorted order of the first one that's equal to it.
pub fn ranks_of(identities: [Identity], fingerprints: [u64]) -> List<Int> {
  proved require fingerprints.size == identities.size
  claim result.size == identities.size and every rank in result { 0 <= rank < identities.size }
  claim every a in 0..identities.size {
    every b in 0..identities.size {
      (result[a] == result[b]) == are_same(identities, fingerprints, a, b)
    }
  }

  claim before is_same_identity(a, b) { are_listed_alike(identities, fingerprints, a, b) }
  claim before sorted_positions(given_identities, given_fingerprints) {
    given_identities == identities and given_fingerprints == fingerprints
  }

  claim is_same_identity.calls.size <= identities.size
  claim sorted_positions.calls.size <= 1

  order = sorted_positions(identities, fingerprints)
  proof each_position_comes_once(order, identities.size)
  var ranks = List.filled(identities.size, 0)
  for at, position in order {
    invariant is_same_identity.calls.size <= at
    invariant every i in 0..at { 0 <= ranks[order[i]] <= i }
    invariant every i in 0..at {
      every j in 0..at {
        (ranks[order[i]] == ranks[order[j]])
          == are_same(identities, fingerprints, order[i], order[j])
      }
    }

    proof if at > 0 { nothing_comes_between(identities, fingerprints, order, at) }
    ranks[position] = at
    previous = order.get(at - 1) else continue
    if fingerprints[previous] != fingerprints[position] { continue }
    if is_same_identity(identities[previous], identities[position]) {
      ranks[position] = ranks[previous]
    }
  }

  ranks
}

// Returns the identities' positions, sorted by fingerprint and then by identity.
fn sorted_positions(identities: [Identity], fingerprints: [u64]) -> List<Int> {
  proved require fingerprints.size == identities.size
  claim is_permutation(result, range_list(0, identities.size))
  claim result.sorted((a, b) => comes_before(identities, fingerprints, a, b))
  claim before is_earlier_identity(a, b) { are_listed_alike(identities, fingerprints, a, b) }

  var positions = List.filled_by(identities.size, position => position)
  prove positions == range_list(0, identities.size)
  proof order_is_valid(identities, fingerprints, positions)
  positions.sort_with((a, b) => is_before(identities, fingerprints, a, b))
  positions
}

fn is_before(identities: [Identity], fingerprints: [u64], a: Int, b: Int) -> Bool {
  require fingerprints.size == identities.size, 0 <= a < identities.size, 0 <= b < identities.size
  claim result == comes_before(identities, fingerprints, a, b)
  claim before is_earlier_identity(x, y) { are_listed_alike(identities, fingerprints, x, y) }

  if fingerprints[a] != fingerprints[b] { return fingerprints[a] < fingerprints[b] }
  is_earlier_identity(identities[a], identities[b])
}

// The rest of this file is only for the proofs.

spec fn are_same(identities: [Identity], fingerprints: [u64], a: Int, b: Int) -> Bool {
  fingerprints.get(a) == fingerprints.get(b) and identities.get(a) == identities.get(b)
}

spec fn comes_before(identities: [Identity], fingerprints: [u64], a: Int, b: Int) -> Bool {
  opaque

  0 <= a < identities.size
    and 0 <= b < identities.size
    and fingerprints.size == identities.size
    and if fingerprints[a] != fingerprints[b] {
      fingerprints[a] < fingerprints[b]
    } else {
      identities[a] < identities[b]
    }
}

// A sort needs this. Without it, the prover only finds it by a long search.
proof fn order_is_valid(identities: [Identity], fingerprints: [u64], positions: [Int]) {
  require fingerprints.size == identities.size,
    every position in positions { 0 <= position < identities.size }
  claim is_strict_weak_order(positions, (a, b) => comes_before(identities, fingerprints, a, b))
}

// In sorted order, equal identities are next to each other.
proof fn nothing_comes_between(identities: [Identity], fingerprints: [u64], order: [Int], at: Int) {
  require fingerprints.size == identities.size, 0 < at < order.size
  require every position in order { 0 <= position < identities.size }
  require order.sorted((a, b) => comes_before(identities, fingerprints, a, b))
  claim every earlier in 0..at {
    if are_same(identities, fingerprints, order[earlier], order[at]) {
      are_same(identities, fingerprints, order[at - 1], order[at])
    }
  }
}

// Whether both identities are listed, with the same fingerprint.
spec fn are_listed_alike(
  identities: [Identity],
  fingerprints: [u64],
  a: Identity,
  b: Identity,
) -> Bool {
  any i in 0..identities.size {
    any j in 0..identities.size {
      identities[i] == a and identities[j] == b and fingerprints.get(i) == fingerprints.get(j)
    }
  }
}
