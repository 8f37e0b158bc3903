// When a call that groups glyphs may compare them, which is what a crafted font could make slow.
// This file is only for the proofs.
//
// Under a secret key, a font can't force comparisons, since identities are only compared if they
// have the same fingerprint. Even under a known key, a call makes at most two tests for equality
// for each glyph, besides one sort.
//
// Each of those calls claims `may_test` before every test, and `may_sort` before every sort. So
// that no comparison escapes them, it also claims that only the sort uses `is_earlier_identity`.

import ./fingerprint { RunKey, is_made_of }
import ./identity { Identity, is_same_identity }
import ./ranking

// What a call's fingerprints have to cover.
pub type Coverage = form | form_and_label

pub spec fn may_test(a: Identity, b: Identity, coverage: Coverage, glyph_count: Int) -> Bool {
  is_same_identity.calls.size < 2 * glyph_count
    and drawn_key() is some(key)
    and fingerprint_of(key, a, coverage) == fingerprint_of(key, b, coverage)
}

// The sort has to be given the real fingerprints, since it claims to compare only identities that
// it's given equal ones for.
pub spec fn may_sort(identities: [Identity], fingerprints: [u64], coverage: Coverage) -> Bool {
  ranking.sorted_positions.calls.size == 0
    and drawn_key() is some(key)
    and every at, identity in identities {
      fingerprints.get(at) == fingerprint_of(key, identity, coverage)
    }
}

// This call's key, or none unless it's made of the random bytes that the call drew.
spec fn drawn_key() -> RunKey? {
  if last Random.bytes returned drawn
      and last fingerprint.new_key returned key
      and is_made_of(key, drawn) {
    key
  } else {
    none
  }
}

spec fn fingerprint_of(key: RunKey, identity: Identity, coverage: Coverage) -> u64 {
  match coverage {
    :form => fingerprint.of_glyph(key, identity.form)
    :form_and_label => fingerprint.of_labeled(key, identity.form, identity.label)
  }
}
