// Reductions, which work on the present values and report what they left out.
part of gapvec

pub data Reduced<Answer, R: Reason> {
  answer: Answer,

  // How many values the answer is based on.
  used: Size,

  // How many positions were absent for each reason that occurs, in order of first occurrence.
  left_out: Map<R, Int>,
}

pub fn Reduced.left_out_total(self) -> Int { @left_out.values().sum() }

// Calls `step` once with each present value, in order, and with the answer so far.
pub fn GapVec.fold<T, R, Answer, E>(
  self,
  take initial: Answer,
  step: fn(take Answer, T) -> Answer fails E,
) -> Reduced<Answer, R> fails E {
  claim if succeeds { accounts_for(result, self) }

  var answer = initial
  for value in @values { answer = step(answer, value) }
  @with_counts(answer)
}

// Adds up `term` of each value, as in `sum(Int)` or `sum(order => order.price)`. The total has the
// term's type, and like any `+`, it panics if it overflows. A plain integer that's narrower than
// Int is added as an Int, but a distinct one isn't, so write `sum(Int)` for that. The sum of no
// values is 0. On up to 100 million floats, the error is at most a millionth of the total of their
// absolute values for F32s, and 10^-14 of it for F64s.
pub fn GapVec.sum<T, R, N: Addable, E>(self, term: fn(T) -> N fails E) -> Reduced<N, R> fails E {
  claim if succeeds { accounts_for(result, self) }
  claim if succeeds {
    if never_rounds<N>() { identical(result.answer, @present_values().sum(term)) }
  }

  // These two only serve users' proofs, as parts/total.stet explains.
  claim if succeeds { has_every_term(@present_values(), term) }
  claim if succeeds { is_running_total(result.answer, @present_values(), term) }

  proof packing_keeps_order(self)
  @with_counts(total_of(@values, term))
}

// Returns a present value that no other is less than, and one that holds a NaN if any such value
// does. The answer is none if no value is present, as it is for `max` and `mean`.
pub fn GapVec.min<T: Ordered + Copy, R>(self) -> Reduced<T?, R> {
  claim accounts_for(result, self)
  claim (result.answer is none) == (@present_values().size == 0)
  claim if result.answer is some(answer) {
    (any value in @present_values() { identical(value, answer) })
      and every value in @present_values() {
        not value < answer and (value == value or answer != answer or answer < value)
      }
  }

  proof packing_keeps_order(self)
  @with_counts(@values.min().map(listed => extreme(@values, listed, (a, b) => a < b)))
}

pub fn GapVec.max<T: Ordered + Copy, R>(self) -> Reduced<T?, R> {
  claim accounts_for(result, self)
  claim (result.answer is none) == (@present_values().size == 0)
  claim if result.answer is some(answer) {
    (any value in @present_values() { identical(value, answer) })
      and every value in @present_values() {
        not value > answer and (value == value or answer != answer or answer > value)
      }
  }

  proof packing_keeps_order(self)
  @with_counts(@values.max().map(listed => extreme(@values, listed, (a, b) => a > b)))
}

// Each value is converted to an F64. The answer is the mean of those, right to its last place
// however many there are.
pub fn GapVec.mean<T: Number, R>(self) -> Reduced<F64?, R> {
  claim accounts_for(result, self)
  claim (result.answer is none) == (@present_values().size == 0)
  claim identical(result.answer, mean_of(@present_values()))

  proof packing_keeps_order(self)
  @with_counts(mean_of(@values))
}
