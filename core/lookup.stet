// A list of fingerprints, with a hash table to find them that gives up rather than be slow.
//
// A Map wouldn't do. It's only fast while its own seed is secret, and a tool that fixes the
// system's random bytes fixes that too.

// At least half of the slots stay free, so a run this long all but never arises by chance.
const max_probes = 128

pub type Lookup {
  pub readonly fingerprints: List<u64>,
  // False once a fingerprint has been left out of the table, as a repeat or for lack of a slot.
  pub readonly is_complete: Bool,
  // Each is 0 if it's free, or else one more than a place in `fingerprints`.
  slots: List<u32>,
}
  claim @slots.size > max_probes
  claim every slot in @slots { slot <= @fingerprints.size }
  claim if @is_complete { @fingerprints.all_distinct(fingerprint => fingerprint) }
  claim if @is_complete {
    every place, fingerprint in @fingerprints {
      any at in 0..@slots.size {
        @slots[at] == place + 1 and is_in_reach(@slots, fingerprint, at)
      }
    }
  }

// Has room for `capacity` fingerprints.
pub fn Lookup.new(capacity: Size) -> Lookup {
  claim result.fingerprints.is_empty()

  slots = List.filled((2 << capacity.bit_width()) + max_probes, u32(0))
  Lookup { fingerprints: [], is_complete: true, slots }
}

// Returns the fingerprint's place in the list, or none if it isn't in the table.
pub fn Lookup.find(self, fingerprint: u64) -> Size? {
  claim if result is some(place) { @fingerprints.get(place) == fingerprint }

  Size.of(Int(@slots[try @slot_for(fingerprint)]) - 1)
}

pub fn Lookup.push(edit self, fingerprint: u64) {
  claim @fingerprints == old @fingerprints + [fingerprint]

  found = @slot_for(fingerprint)
  @fingerprints.push(fingerprint)
  if found is some(at) and @slots[at] == 0 and u32.of(@fingerprints.size) is some(slot) {
    @slots[at] = slot
  } else {
    @is_complete = false
  }
}

// The slot that has this fingerprint, or else the free one where it goes.
fn Lookup.slot_for(self, fingerprint: u64) -> Size? {
  claim if result is some(at) {
    is_in_reach(@slots, fingerprint, at)
      and if @slots[at] == 0 {
        not (@is_complete and @fingerprints.has(fingerprint))
      } else {
        @fingerprints[@slots[at] - 1] == fingerprint
      }
  }

  home = home_of(fingerprint, @slots.size)
  for at in home..home + max_probes {
    invariant every tried in home..at {
      @slots[tried] != 0 and @fingerprints[@slots[tried] - 1] != fingerprint
    }

    slot = Int(@slots[at])
    if slot == 0 or @fingerprints[slot - 1] == fingerprint { return at }
  }

  none
}

// The first slot to try. A table has a power of two of these, and then room for the last one's run.
fn home_of(fingerprint: u64, slot_count: Size) -> Size {
  require slot_count > max_probes
  claim result < slot_count - max_probes

  Int(fingerprint & u64(slot_count - max_probes - 1))
}

// The rest of this file is only for the proofs.

// Whether a search for the fingerprint gets as far as this slot before it meets a free one.
spec fn is_in_reach(slots: [u32], fingerprint: u64, at: Int) -> Bool {
  max_probes < slots.size <= Size.largest()
    and home_of(fingerprint, slots.size) <= at < slots.size
    and every earlier in home_of(fingerprint, slots.size)..at { slots[earlier] != 0 }
}
