// Adds up terms so that rounding doesn't pile up. Generic code can't ask whether a type is a float,
// so every type takes the same steps, and those that don't round have nothing to correct.
part of gapvec

// The running total is kept as two numbers, in which `low` is what `high` had to round off. A step
// then loses at most 2^-47 of the total for F32s, which comes to 0.72 millionths in 100 million
// steps. Adding up the rounding errors apart wouldn't do, since that total would drift in its turn.
fn total_of<T, N: Addable, E>(values: [T], term: fn(T) -> N fails E) -> N fails E {
  claim if succeeds {
    if never_rounds<N>() { identical(result, values.sum(term)) }
  }

  var high: N = 0, low: N = 0, uncorrected: N = 0
  for done, value in values {
    invariant identical(uncorrected, values[..done].sum(term))
    invariant if never_rounds<N>() { low == 0 and identical(high, uncorrected) }

    next = term(value)
    uncorrected += next
    low += rounding_error(high, next)
    high += next
    if low != 0 { (high, low) = (high + low, rounding_error(high, low)) }
  }

  // An infinity or a NaN among the terms gives what it does in a List's `sum`.
  if is_finite(high) or is_finite(uncorrected) { high } else { uncorrected }
}

// Returns what `a + b` rounds off, by Knuth's two-sum, or 0 if that overflows.
fn rounding_error<N: Addable>(a: N, b: N) -> N {
  sum = a + b

  // Integers and money always return here, so nothing below can make them overflow.
  if sum - a == b and sum - b == a { return 0 }

  // A Duration is clamped to its range, which isn't rounding. Doubling then leaves it as it is.
  if sum + sum == sum { return 0 }

  from_b = sum - a
  error = (a - (sum - from_b)) + (b - from_b)
  if is_finite(error) { error } else { 0 }
}

fn is_finite<N: Addable>(number: N) -> Bool { number - number == 0 }

// This is true of integers, money and durations, and the prover sees that without help.
pub spec fn never_rounds<N: Addable>() -> Bool {
  every a: N, b: N {
    if rounding_error(a, b) returns error { error == 0 }
  }
}
