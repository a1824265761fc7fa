// Reductions, which work on the present values and report what they left out.
part of gapvec

pub data Reduced<Answer, R: Reason> {
  answer: Answer,

  // How many values the answer is based on.
  used: Size,

  // How many positions were absent for each reason that occurs, in order of first occurrence.
  left_out: Map<R, Int>,
}

pub fn Reduced.left_out_total(self) -> Int { @left_out.values().sum() }

// Calls `step` once with each present value, in order, and with the answer so far.
pub fn GapVec.fold<T, R, Answer, E>(
  self,
  take initial: Answer,
  step: fn(take Answer, T) -> Answer fails E,
) -> Reduced<Answer, R> fails E {
  claim if succeeds { accounts_for(result, self) }

  var answer = initial
  for value in @values { answer = step(answer, value) }
  @with_counts(answer)
}

// Adds up `term` of each value, as in `sum(Int)` or `sum(order => order.price)`. The total has the
// term's type, and like any `+`, it panics if it overflows. A plain integer that's narrower than
// Int is added as an Int, but a distinct one isn't, so write `sum(Int)` for that. The sum of no
// values is 0. On up to 100 million floats, the error is at most a millionth of the total of their
// absolute values for F32s, and 10^-14 of it for F64s.
pub fn GapVec.sum<T, R, N: Addable, E>(self, term: fn(T) -> N fails E) -> Reduced<N, R> fails E {
  claim if succeeds { accounts_for(result, self) }
  claim if succeeds {
    if never_rounds<N>() { identical(result.answer, @present_values().sum(term)) }
  }

  // A generic `sum` in a claim has no value unless it fits its type, so a proof that can't see this
  // call's loop, such as one about a summary, also has to be told that it does. These three say so.
  // The terms are described both ways, since either alone leaves some users' proofs unfound.
  claim running_totals_are_exact()
  claim if succeeds {
    every value in @present_values() { term(value) returns _ }
  }

  claim if succeeds {
    if never_rounds<N>() {
      any terms: List<N> {
        terms.size == @present_values().size
          and (every at, value in @present_values() {
            term(value) returns made and identical(made, terms[at])
          })
          and identical(terms, @present_values().map(term))
          and identical(some(result.answer), running_total(terms))
      }
    }
  }

  proof packing_keeps_order(self)
  @with_counts(total_of(@values, term))
}

// Returns a present value that no other is less than, and one that holds a NaN if any such value
// does. The answer is none if no value is present, as it is for `max` and `mean`.
pub fn GapVec.min<T: Ordered + Copy, R>(self) -> Reduced<T?, R> {
  claim accounts_for(result, self)
  claim (result.answer is none) == (@present_values().size == 0)
  claim if result.answer is some(answer) {
    (any value in @present_values() { identical(value, answer) })
      and every value in @present_values() {
        not value < answer and (value == value or answer != answer or answer < value)
      }
  }

  proof packing_keeps_order(self)
  @with_counts(@values.min().map(listed => extreme(@values, listed, (a, b) => a < b)))
}

pub fn GapVec.max<T: Ordered + Copy, R>(self) -> Reduced<T?, R> {
  claim accounts_for(result, self)
  claim (result.answer is none) == (@present_values().size == 0)
  claim if result.answer is some(answer) {
    (any value in @present_values() { identical(value, answer) })
      and every value in @present_values() {
        not value > answer and (value == value or answer != answer or answer > value)
      }
  }

  proof packing_keeps_order(self)
  @with_counts(@values.max().map(listed => extreme(@values, listed, (a, b) => a > b)))
}

// Returns a value that none beats, and one that holds a NaN if there's such a one. `listed` is a
// List's answer, which is right if no value holds a NaN, and otherwise is one that does.
fn extreme<T: Ordered + Copy>(values: [T], listed: T, beats: fn(T, T) -> Bool) -> T {
  claim identical(result, listed) or any value in values { identical(value, result) }

  if not holds_nan(listed) { return listed }
  leader = unbeaten_from(listed, values, beats)
  if holds_nan(leader) { return leader }

  // Values without a NaN all compare. So if the leader doesn't beat a value, nor do the others.
  rival =
    values.first_where(value => holds_nan(value) and not beats(leader, value)) else return leader
  unbeaten_from(rival, values, beats)
}

// Returns a value that none beats, which is `start` or beats it.
fn unbeaten_from<T: Ordered + Copy>(start: T, values: [T], beats: fn(T, T) -> Bool) -> T {
  claim identical(result, start)
    or (beats(result, start) and any value in values { identical(value, result) })
  claim every value in values { not beats(value, result) }

  var leader = start
  for value in values {
    if beats(value, leader) { leader = value }
  }

  leader
}

fn holds_nan<T: Equal>(value: T) -> Bool { value != value }

// Each value is converted to an F64. The answer is the mean of those, right to its last place
// however many there are.
pub fn GapVec.mean<T: Number, R>(self) -> Reduced<F64?, R> {
  claim accounts_for(result, self)
  claim (result.answer is none) == (@present_values().size == 0)
  claim identical(result.answer, mean_of(@present_values()))

  proof packing_keeps_order(self)
  @with_counts(mean_of(@values))
}

fn mean_of<T: Number>(values: [T]) -> F64? {
  if values.is_empty() { return none }
  mean = scaled_mean(values, 1.0)
  if mean.is_finite() { return mean }

  // The total of huge floats can overflow where their mean doesn't. Scaling by a power of two only
  // rounds values that are too small to matter beside such a total.
  scale = F64(1 << 57)
  scaled_mean(values, 1.0 / scale) * scale
}

// Returns the mean of the values, each multiplied by `factor`.
fn scaled_mean<T: Number>(values: [T], factor: F64) -> F64 {
  var total = ExactSum.new()
  for value in values { total.add(F64(value) * factor) }

  count = F64(values.size)
  estimate = total.value() / count
  if not estimate.is_finite() { return estimate }

  // The estimate was rounded twice, which can put it outside the values' range. So correct it by
  // the part of the total that it leaves over.
  total.add_product(-estimate, count)
  estimate + total.value() / count
}

fn GapVec.with_counts<T, R, Answer>(self, take answer: Answer) -> Reduced<Answer, R> {
  claim accounts_for(result, self)
  claim identical(result.answer, old answer)

  proof packing_keeps_order(self)
  proof packing_keeps_counts(self, @size)
  Reduced { answer, used: @values.size, left_out: count_reasons(@reasons) }
}

fn count_reasons<R: Reason>(reasons: [R]) -> Map<R, Int> {
  claim lists_counts(result, reasons)

  var counts = Map<R, Int>()
  for done, reason in reasons {
    invariant counts.values().sum() == done
    invariant every other: R {
      (counts.get(other) else 0) == reasons[..done].count(each => each == other)
    }

    invariant identical(counts.keys(), first_occurrences(reasons[..done]))

    counts.increment(reason)
  }

  counts
}

// Just the reasons that occur are listed, in order of first occurrence, each with its count.
pub spec fn lists_counts<R: Reason>(counts: Map<R, Int>, reasons: [R]) -> Bool {
  counts.values().sum() == reasons.size
    and identical(counts.keys(), first_occurrences(reasons))
    and every reason: R {
      (counts.get(reason) else 0) == reasons.count(each => each == reason)
    }
}

// Each position is counted once: as used if it's present, and otherwise under its own reason. Only
// the reasons that occur are listed, in order of first occurrence.
pub spec fn accounts_for<Answer, T: Owned, R: Reason>(
  reduced: Reduced<Answer, R>,
  vector: GapVec<T, R>,
) -> Bool {
  reduced.used == vector.contents().count(slot => slot is :present(_))
    and reduced.used + reduced.left_out.values().sum() == vector.size
    and identical(reduced.left_out.keys(), first_occurrences(vector.absent_reasons()))
    and every reason: R {
      (reduced.left_out.get(reason) else 0)
        == vector.contents().count(slot => slot is :absent(found) and found == reason)
    }
}

// The items, without any that has come before.
pub spec fn first_occurrences<K: Key>(items: [K]) -> [K] {
  if items.size == 0 { return [] }
  before = first_occurrences(items[..items.size - 1])
  last = items[items.size - 1]
  if before.has(last) { before } else { before + [last] }
}

// Counting in the packed lists gives the same as counting the positions before `end`.
proof fn packing_keeps_counts<T: Owned, R: Reason>(vector: GapVec<T, R>, end: Int) {
  require 0 <= end <= vector.size
  decreases end

  spec rank = vector.presence.rank(end)
  claim 0 <= end - rank <= vector.reasons.size
  claim vector.contents()[..end].count(slot => slot is :present(_)) == rank
  claim every reason: R {
    vector.contents()[..end].count(slot => slot is :absent(found) and found == reason)
      == vector.reasons[..end - rank].count(each => each == reason)
  }

  if end > 0 {
    packing_keeps_counts(vector, end - 1)
    bitmap.rank_steps(vector.presence, end - 1)
    bitmap.rank_is_an_index(vector.presence, end - 1)
    prove identical(vector.contents()[end - 1], vector.unpacked(end - 1))
  }
}
