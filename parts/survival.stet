// Says which reason survives when absences meet. Every claim about that uses `is_strongest`.
part of gapvec

// The reason is one of these. None of them outranks it, and it outranks all that come before it, so
// the earliest wins a tie.
pub spec fn is_strongest<R: Reason>(reason: R, reasons: [R]) -> Bool {
  opaque

  any source in 0..reasons.size {
    identical(reason, reasons[source])
      and (every other in 0..reasons.size { reasons[other].priority() <= reason.priority() })
      and every earlier in 0..source { reasons[earlier].priority() < reason.priority() }
  }
}

// Returns the reason that's left when two absences meet. In a tie, that's the first.
pub fn surviving_reason<R: Reason>(first: R, second: R) -> R {
  claim is_strongest(result, [first, second])

  if second.priority() > first.priority() { second } else { first }
}

// Is like `surviving_reason`, for any number of absences.
fn strongest_reason<R: Reason>(reasons: [R]) -> R? {
  claim (result is none) == (reasons.size == 0)
  claim if result is some(reason) { is_strongest(reason, reasons) }

  reasons[try reasons.find_max_by(reason => reason.priority())]
}
