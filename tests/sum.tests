// How close `sum` comes to the true total.
import gapvec { Enough, GapVec }
import ./helpers { Why }

fn total_of<N: Addable>(take terms: List<N>) -> N {
  GapVec<N, Why>.of_values(terms).sum(term => term).answer
}

// test/float_totals.stet does this with millions of readings.
test "the total of a steady reading doesn't drift" {
  narrow: F32 = total_of(List.filled(50_000, F32(21.3)))
  expect (F64(narrow) - 1_064_999.96).abs() <= 1.07
  expect (total_of(List.filled(50_000, 21.3)) - 1_065_000.0).abs() <= 2.0e-8
}

test "a part's total doesn't stall once its terms are small beside it" {
  day = [F32(16_777_216.0)].list() + List.filled(1000, F32(1.0))
  windows = GapVec<F32, Why>.of_values(day + day).by_window(day.size)
  totals = windows.sum(Enough { too_few: :refused }, term => term)
  expect totals.answers.values == [16_778_216.0, 16_778_216.0]
}

test "an infinity or a NaN settles the total" {
  infinity = F64.infinity()
  expect total_of<F64>([1.0, infinity, 2.0]) == infinity
  expect total_of<F64>([infinity, -infinity]).is_nan()
  expect total_of<F64>([1.0, 0.0 / 0.0, 2.0]).is_nan()
}

type Usd = Decimal(2)

test "money adds up exactly" { expect total_of<Usd>([0.10, 0.20, -0.30]) == 0.00 }
