// Applies the user's functions to one vector or two.
part of gapvec

// Vectors that are combined position by position have to be the same size.
pub data SizeMismatch { expected: Size, found: Size }

SizeMismatch is Shown {
  fn text(self) -> LogLine {
    "expected a vector of size {@expected}, but found one of size {@found}"
  }
}

fn check_size(expected: Size, found: Size) fails SizeMismatch {
  if found != expected { fail SizeMismatch { expected, found } }
}

// Calls `transform` once with each present value, in order. The absences stay as they are.
pub fn GapVec.map<T, R, U: Owned, E>(self, transform: fn(T) -> U fails E) -> GapVec<U, R> fails E {
  claim if succeeds { result.size == @size }

  // This compares values and not Slots, since putting `made` in a Slot would need a proof that the
  // user's arithmetic can't overflow.
  claim if succeeds {
    every position, slot in @contents() {
      match slot {
        :present(value) => {
          result.contents()[position] is :present(kept)
            and transform(value) returns made
            and identical(kept, made)
        }
        :absent(reason) => identical(result.contents()[position], :absent(reason))
      }
    }
  }

  mapped = GapVec {
    size: @size,
    presence: @presence,
    values: @values.map(transform),
    reasons: @reasons,
  }

  prove every position in 0..@size {
    match @unpacked(position) {
      :present(value) => {
        mapped.unpacked(position) is :present(kept)
          and transform(value) returns made
          and identical(kept, made)
      }
      :absent(reason) => identical(mapped.unpacked(position), :absent(reason))
    }
  } by {
    bitmap.rank_is_an_index(@presence, position)
  }

  mapped
}

// Is like `map`, but `transform` may turn a value into an absence, as for a reading that's out of
// range.
pub fn GapVec.and_then<T, R, U: Owned, E>(
  self,
  transform: fn(T) -> Slot<U, R> fails E,
) -> GapVec<U, R> fails E {
  claim if succeeds { result.size == @size }
  claim if succeeds {
    every position, slot in @contents() {
      match slot {
        :present(value) => identical(result.contents()[position], transform(value))
        :absent(reason) => identical(result.contents()[position], :absent(reason))
      }
    }
  }

  var out = GapVec<U, R>.new()
  for position in 0..@size {
    out.push(match @at(position) {
      :present(value) => transform(value)
      :absent(reason) => :absent(reason)
    })
  }

  out
}

// Calls `combine` once for each position where both vectors have a value, in order. Every other
// position is absent in the result.
pub fn GapVec.zip_with<T, R, U: Owned, V: Owned, E>(
  self,
  other: GapVec<U, R>,
  combine: fn(T, U) -> V fails E,
) -> GapVec<V, R> fails SizeMismatch | E {
  claim (fails SizeMismatch) == (other.size != @size)
  claim if succeeds { result.size == @size }
  claim if succeeds {
    every position, slot in result.contents() {
      match (@contents()[position], other.contents()[position]) {
        (:present(a), :present(b)) => identical(slot, :present(combine(a, b)))
        (:present(_), :absent(reason)) | (:absent(reason), :present(_)) =>
          identical(slot, :absent(reason))
        (:absent(a), :absent(b)) => slot is :absent(reason) and is_strongest(reason, [a, b])
      }
    }
  }

  check_size(@size, other.size)
  var out = GapVec<V, R>.new()
  for position in 0..@size {
    out.push(match (@at(position), other.at(position)) {
      (:present(a), :present(b)) => :present(combine(a, b))
      (:present(_), :absent(reason)) | (:absent(reason), :present(_)) => :absent(reason)
      (:absent(a), :absent(b)) => :absent(surviving_reason(a, b))
    })
  }

  out
}
