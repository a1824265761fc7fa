// Adds up terms so that rounding doesn't pile up. Generic code can't ask whether a type is a float,
// so every type takes the same steps, and those that don't round have nothing to correct.
part of gapvec

// The running total is kept as two numbers, in which `low` is what `high` had to round off. A step
// then loses at most 2^-47 of the total for F32s, which comes to 0.72 millionths in 100 million
// steps. Adding up the rounding errors apart wouldn't do, since that total would drift in its turn.
inline fn total_of<T, N: Addable, E>(values: [T], term: fn(T) -> N fails E) -> N fails E {
  proof floats_round()
  var high: N = 0, low: N = 0, uncorrected: N = 0
  spec var terms = List<N>()
  for done, value in values {
    invariant identical(uncorrected, values[..done].sum(term))
    invariant terms.size == done and identical(some(uncorrected), running_total(terms))
    invariant every at, earlier in values[..done] {
      term(earlier) returns made and identical(made, terms[at])
    }

    invariant if never_rounds<N>() { low == 0 and identical(high, uncorrected) }

    next = term(value)
    spec terms = terms + [next]
    uncorrected = plus(uncorrected, next)
    low += rounding_error(high, next)
    high += next
    if low != 0 { (high, low) = (high + low, rounding_error(high, low)) }
  }

  // An infinity or a NaN among the terms gives what it does in a List's `sum`.
  if is_finite(high) or is_finite(uncorrected) { high } else { uncorrected }
}

// Returns what `a + b` rounds off, by Knuth's two-sum, or 0 if that overflows.
fn rounding_error<N: Addable>(a: N, b: N) -> N {
  sum = a + b

  // Integers and money always return here, so nothing below can make them overflow.
  if sum - a == b and sum - b == a { return 0 }

  // A Duration is clamped to its range, which isn't rounding. Doubling then leaves it as it is.
  if sum + sum == sum { return 0 }

  from_b = sum - a
  error = (a - (sum - from_b)) + (b - from_b)
  if is_finite(error) { error } else { 0 }
}

// Only floats have an `is_finite` method, so generic code subtracts. Any finite number minus itself
// is 0, where an infinity or a NaN gives a NaN.
fn is_finite<N: Addable>(number: N) -> Bool { number - number == 0 }

// A proof can ask whether a call returns, but not whether a `+` does.
fn plus<N: Addable>(a: N, b: N) -> N { a + b }

// Of the types that can be added, only the floats have a value that isn't equal to itself.
pub inline spec fn never_rounds<N: Addable>() -> Bool {
  every number: N { number == number }
}

// The rest of this file only serves proofs. In a generic claim, a List's `sum` has no value unless
// each term has one and the total fits its type. A proof about one vector learns that by following
// the loop in `total_of`, which is inline for that reason. A proof about a summary can't see the
// loop, so `GapVec.sum` tells it, by claiming `has_every_term` and `is_running_total`. The package
// can't name a user's own type, so there the user adds a lemma like the three at the end.

pub inline spec fn has_every_term<T, N: Addable, E>(values: [T], term: fn(T) -> N fails E) -> Bool {
  every value in values { term(value) returns _ }
}

// The terms are described both ways, since either alone leaves some users' proofs unfound.
pub inline spec fn is_running_total<T, N: Addable>(
  total: N,
  values: [T],
  term: fn(T) -> N,
) -> Bool {
  running_totals_are_exact()
    and if never_rounds<N>() {
      any terms: List<N> {
        terms.size == values.size
          and (every at, value in values { identical(term(value), terms[at]) })
          and identical(terms, values.map(term))
          and identical(some(total), running_total(terms))
      }
    }
}

// The terms added up in order, or none if that overflows.
pub spec fn running_total<N: Addable>(terms: [N]) -> N? {
  if terms.size == 0 { return some(0) }
  before = try running_total(terms[..terms.size - 1])
  if plus(before, terms[terms.size - 1]) returns total { return some(total) }
  none
}

// Narrower integers are added as Ints, so these three cover all of the built-in ones.
pub inline spec fn running_totals_are_exact() -> Bool {
  (every terms: List<Int> {
    if running_total(terms) is some(total) { total == terms.sum() }
  })
    and (every terms: List<u64> {
      if running_total(terms) is some(total) { total == terms.sum() }
    })
    and every terms: List<i128> {
      if running_total(terms) is some(total) { total == terms.sum() }
    }
}

proof fn floats_round() {
  claim not never_rounds<F32>() and not never_rounds<F64>()

  prove F32.nan() != F32.nan() and F64.nan() != F64.nan()
}

proof fn int_totals_are_exact(terms: [Int]) {
  about running_total(terms)
  claim if running_total(terms) is some(total) { total == terms.sum() }

  if terms.size > 0 { int_totals_are_exact(terms[..terms.size - 1]) }
}

proof fn u64_totals_are_exact(terms: [u64]) {
  about running_total(terms)
  claim if running_total(terms) is some(total) { total == terms.sum() }

  if terms.size > 0 { u64_totals_are_exact(terms[..terms.size - 1]) }
}

proof fn i128_totals_are_exact(terms: [i128]) {
  about running_total(terms)
  claim if running_total(terms) is some(total) { total == terms.sum() }

  if terms.size > 0 { i128_totals_are_exact(terms[..terms.size - 1]) }
}
