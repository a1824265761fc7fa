// This module is only here for its proofs, and the package's users can't import it. Its parts have
// the rules that are about several calls, or about a particular function that's passed in. This
// file has just the types that they share.

// These have laws about one subject each.
part proofs/vectors, proofs/filling, proofs/reductions, proofs/summaries

// These go across the whole package.
part proofs/any_types, proofs/calls, proofs/no_panics, proofs/user_claims

import ./gapvec {
  Enough, GapVec, Reason, Reduced, SizeMismatch, Slot, Split, Summary, is_gap, surviving_reason,
}

// A reason that can have any priority, and may be fillable or not.
pub data AnyReason { id: Int, level: Int, fillable: Bool }

pub AnyReason is Reason {
  fn priority(self) -> Int { @level }
  fn is_fillable(self) -> Bool { @fillable }
}

pub type Column = GapVec<Int, AnyReason>
pub type Cell = Slot<Int, AnyReason>
