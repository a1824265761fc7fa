// Merges several sources of the same data.
part of gapvec

// With no vectors, there's no size for the result.
pub data NoVectors {}

NoVectors is Shown {
  fn text(self) -> LogLine { "expected at least one vector" }
}

// Takes each position's value from the first vector that has one. Where none does, the position is
// absent for the reason with the highest priority.
pub fn first_present<T: Owned + Copy, R: Reason>(vectors: [GapVec<T, R>]) -> GapVec<T, R>
    fails NoVectors | SizeMismatch {
  claim succeeds
    == (vectors.size > 0 and every vector in vectors { vector.size == vectors[0].size })
  claim if succeeds {
    result.size == vectors[0].size
      and every position, slot in result.contents() { is_first_present(slot, vectors, position) }
  }

  size = vectors.first()?.size else fail NoVectors {}
  for vector in vectors { check_size(size, vector.size) }

  var out = GapVec<T, R>.new()
  for position in 0..size { out.push(first_present_at(vectors, position)) }

  out
}

fn first_present_at<T: Owned + Copy, R: Reason>(
  vectors: [GapVec<T, R>],
  position: Int,
) -> Slot<T, R> {
  proved require vectors.size > 0
  proved require every vector in vectors { 0 <= position < vector.size }

  claim is_first_present(result, vectors, position)

  var best = vectors[0].copy_at(position)
  spec var source = 0
  for next in 1..vectors.size {
    invariant 0 <= source < next and identical(best, vectors[source].contents()[position])
    invariant every other in 0..next {
      beats(best, vectors[other].contents()[position], other < source)
    }

    :absent(so_far) = best else break
    slot = vectors[next].copy_at(position)
    spec source = if beats(slot, :absent(so_far), true) { next } else { source }
    best = if slot is :absent(reason) { :absent(surviving_reason(so_far, reason)) } else { slot }
  }

  best
}

// The slot comes from one of the vectors, and beats what all the others have at that position.
pub spec fn is_first_present<T: Owned, R: Reason>(
  slot: Slot<T, R>,
  vectors: [GapVec<T, R>],
  position: Int,
) -> Bool {
  opaque

  require every vector in vectors { 0 <= position < vector.size }

  any source in 0..vectors.size {
    identical(slot, vectors[source].contents()[position]) and every other in 0..vectors.size {
      beats(slot, vectors[other].contents()[position], other < source)
    }
  }
}

// A value beats any absence, and a higher priority beats a lower one. The earlier wins a tie.
pub spec fn beats<T: Owned, R: Reason>(
  winner: Slot<T, R>,
  rival: Slot<T, R>,
  is_rival_earlier: Bool,
) -> Bool {
  match (winner, rival) {
    (:present(_), :present(_)) => not is_rival_earlier
    (:present(_), :absent(_)) => true
    (:absent(_), :present(_)) => false
    (:absent(kept), :absent(lost)) => {
      kept.priority() > lost.priority()
        or (kept.priority() == lost.priority() and not is_rival_earlier)
    }
  }
}
