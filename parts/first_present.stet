// Merges several sources of the same data.
part of gapvec

// With no vectors, there's no size for the result.
pub data NoVectors {}

NoVectors is Shown {
  fn text(self) -> LogLine { "expected at least one vector" }
}

// Takes each position's value from the first vector that has one. Where none does, the position is
// absent for the reason with the highest priority.
pub fn first_present<T: Owned + Copy, R: Reason>(vectors: [GapVec<T, R>]) -> GapVec<T, R>
    fails NoVectors | SizeMismatch {
  claim succeeds
    == (vectors.size > 0 and every vector in vectors { vector.size == vectors[0].size })
  claim if succeeds {
    result.size == vectors[0].size
      and every position, slot in result.contents() { is_first_present(slot, vectors, position) }
  }

  size = vectors.first()?.size else fail NoVectors {}
  for vector in vectors { check_size(size, vector.size) }

  var out = GapVec<T, R>.new()
  for position in 0..size { out.push(first_present_at(vectors, position)) }

  out
}

fn first_present_at<T: Owned + Copy, R: Reason>(
  vectors: [GapVec<T, R>],
  position: Int,
) -> Slot<T, R> {
  proved require vectors.size > 0
  proved require every vector in vectors { 0 <= position < vector.size }

  claim is_first_present(result, vectors, position)

  var best = vectors[0].copy_at(position)

  // The reasons that have met so far.
  spec var met: [R] = if best is :absent(reason) { [reason] } else { [] }
  for next in 1..vectors.size {
    invariant if best is :absent(so_far) {
      are_reasons_at(met, vectors[..next], position) and is_strongest(so_far, met)
    } else {
      is_earliest_value(best, vectors, position)
    }

    :absent(so_far) = best else break
    slot = vectors[next].copy_at(position)
    spec met = if slot is :absent(reason) { met + [reason] } else { met }
    best = if slot is :absent(reason) { :absent(surviving_reason(so_far, reason)) } else { slot }
  }

  best
}

// The slot is the earliest value at that position. If there's none, it's the strongest reason.
pub spec fn is_first_present<T: Owned, R: Reason>(
  slot: Slot<T, R>,
  vectors: [GapVec<T, R>],
  position: Int,
) -> Bool {
  opaque

  require every vector in vectors { 0 <= position < vector.size }

  match slot {
    :present(_) => is_earliest_value(slot, vectors, position)
    :absent(reason) => any reasons: List<R> {
      are_reasons_at(reasons, vectors, position) and is_strongest(reason, reasons)
    }
  }
}

// The slot comes from one of the vectors, and all of those before that one are absent there.
pub spec fn is_earliest_value<T: Owned, R: Reason>(
  slot: Slot<T, R>,
  vectors: [GapVec<T, R>],
  position: Int,
) -> Bool {
  require every vector in vectors { 0 <= position < vector.size }

  any source in 0..vectors.size {
    identical(slot, vectors[source].contents()[position])
      and every earlier in 0..source { vectors[earlier].contents()[position] is :absent(_) }
  }
}

// Every vector is absent at that position, for these reasons in order.
pub spec fn are_reasons_at<T: Owned, R: Reason>(
  reasons: [R],
  vectors: [GapVec<T, R>],
  position: Int,
) -> Bool {
  require every vector in vectors { 0 <= position < vector.size }

  reasons.size == vectors.size and every at, vector in vectors {
    vector.contents()[position] is :absent(own) and identical(own, reasons[at])
  }
}
