import random

fn lookup_of(fingerprints: [u64]) -> Lookup {
  var lookup = Lookup.new(fingerprints.size)
  for fingerprint in fingerprints { lookup.push(fingerprint) }
  lookup
}

test "a fingerprint is found at its first place" (fingerprints: List<u64>, other: u64) {
  lookup = lookup_of(fingerprints)
  for wanted in fingerprints + [other] { expect lookup.find(wanted) == fingerprints.find(wanted) }
  expect lookup.is_complete == (Set.of(fingerprints).size == fingerprints.size)
}

// Otherwise an ordinary font would pay for a sort.
test "random fingerprints all fit, even when the table is at its fullest" {
  var rng = random.new(1)
  expect lookup_of(List.filled_by(65_535, _ => u64(rng.below(1 << 62)))).is_complete
}

test "fingerprints that want the same slot are left out once its run is full" {
  low_bits = each(u64(0), 0xffff_ffff)  // The first slot, and the last.
  crowd = List.filled_by(max_probes + 1, at => (u64(at) << 32) | low_bits)
  expect lookup_of(crowd[..max_probes]).is_complete

  lookup = lookup_of(crowd)
  expect not lookup.is_complete and lookup.fingerprints == crowd
  expect lookup.find(crowd[max_probes - 1]) == max_probes - 1
  expect lookup.find(crowd[max_probes]) is none
}
