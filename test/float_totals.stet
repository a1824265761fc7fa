// Adds up millions of floats, where rounding at each step would put the total far out.
part of long_columns

fn steady<N: Addable>(count: Size, reading: N) -> GapVec<N, Fault> {
  GapVec.of_values(List.filled(count, reading))
}

fn check_total<N: Number>(name: Str, column: GapVec<N, Fault>, expected: F64, tolerance: F64) {
  total: N = timed(name, () => column.sum(reading => reading)).answer
  check(name, (F64(total) - expected).abs() <= tolerance)
}

// The error is bounded for up to this many terms.
const most_terms = 100_000_000

// The total is `first` and then `rest` over and over. The column only marks which is which, to save
// memory.
fn check_longest_total<N: Number>(is_first: GapVec<Bool, Fault>, first: N, rest: N, error: F64) {
  name = "sum of 100 million"
  total = timed(name, () => is_first.sum(marked => if marked { first } else { rest })).answer
  expected = F64(first) + F64(most_terms - 1) * F64(rest)
  check("{name} of {rest}", (F64(total) - expected).abs() <= error * expected)
}

fn check_longest_totals() {
  var is_first = GapVec<Bool, Fault>.new()
  for position in 0..most_terms { is_first.push(:present(position == 0)) }
  check_longest_total(is_first, F32(21.3), F32(21.3), 1.0e-6)
  check_longest_total(is_first, 21.3, 21.3, 1.0e-14)

  // Each of these terms is rounded off whole. Adding up those errors apart would stall on the
  // first, and the second is about the most that the running total's low half can lose.
  check_longest_total(is_first, F32(1.0), F32(5.0e-8), 1.0e-6)
  check_longest_total(is_first, F32(1.0), F32(1.7e-15), 1.0e-6)
}

fn check_float_totals() {
  check_longest_totals()
  check_total("sum of F32s", steady(size, F32(21.3)), 106_499_996.0, 107.0)
  check_total("sum of 20 million", steady(20_000_000, F32(1.0)), 20_000_000.0, 20.0)
  check_total("sum of F64s", steady(size, 21.3), 106_500_000.0, 0.000002)

  halves = steady(2 * size, F32(21.3)).by_window(size)
  totals = timed("sums of two windows", () => halves.sum(needing(100), reading => reading)).answers
  check(
    "sums of two windows",
    totals.values.size == 2
      and totals.values.all(total => (F64(total) - 106_499_996.0).abs() <= 107.0),
  )
}
