// Adds up millions of floats, where rounding at each step would put the total far out.
part of long_columns

fn steady<N: Addable>(count: Size, reading: N) -> GapVec<N, Cause> {
  GapVec.of_values(List.filled(count, reading))
}

fn check_total<N: Number>(name: Str, column: GapVec<N, Cause>, expected: F64, tolerance: F64) {
  total: N = timed(name, () => column.sum(reading => reading)).answer
  check(name, (F64(total) - expected).abs() <= tolerance)
}

fn check_float_totals() {
  check_total("sum of F32s", steady(size, F32(21.3)), 106_499_996.0, 107.0)
  check_total("sum of 20 million", steady(20_000_000, F32(1.0)), 20_000_000.0, 20.0)
  check_total("sum of F64s", steady(size, 21.3), 106_500_000.0, 0.000002)

  halves = steady(2 * size, F32(21.3)).by_window(size)
  totals = timed("sums of two windows", () => halves.sum(needing(100), reading => reading)).answers
  check(
    "sums of two windows",
    totals.values.size == 2
      and totals.values.all(total => (F64(total) - 106_499_996.0).abs() <= 107.0),
  )
}
