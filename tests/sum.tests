// How close `sum` comes to the true total.
import big { Integer }
import gapvec { Enough, GapVec }
import ./helpers { Run, Tenths, Usd, Why, exact }

fn total_of<N: Addable>(take terms: List<N>) -> N {
  GapVec<N, Why>.of_values(terms).sum(term => term).answer
}

// test/float_totals.stet does this with millions of readings.
test "the total of a steady reading doesn't drift" {
  narrow: F32 = total_of(List.filled(50_000, F32(21.3)))
  expect (F64(narrow) - 1_064_999.96).abs() <= 1.07
  expect (total_of(List.filled(50_000, 21.3)) - 1_065_000.0).abs() <= 2.0e-8
}

test "a part's total doesn't stall once its terms are small beside it" {
  day = [F32(16_777_216.0)].list() + List.filled(1000, F32(1.0))
  windows = GapVec<F32, Why>.of_values(day + day).by_window(day.size)
  totals = windows.sum(Enough { too_few: :refused }, term => term)
  expect totals.answers.values == [16_778_216.0, 16_778_216.0]
}

test "an infinity or a NaN settles the total" {
  infinity = F64.infinity()
  expect total_of<F64>([1.0, infinity, 2.0]) == infinity
  expect total_of<F64>([infinity, -infinity]).is_nan()
  expect total_of<F64>([1.0, 0.0 / 0.0, 2.0]).is_nan()
}

test "money adds up exactly" { expect total_of<Usd>([0.10, 0.20, -0.30]) == 0.00 }

test "narrow readings of the user's own type can be added as Ints, as plain ones always are" {
  plain = GapVec<i16, Why>.of_values(List.filled(154, i16(213)))
  expect plain.sum(reading => reading).answer == 32_802

  tenths = plain.map(reading => Tenths(reading))
  expect tenths.sum(Int).answer == 32_802
  expect tenths.by_window(154).sum(Enough { too_few: :refused }, Int).answers.values == [32_802]
}

// The error is at most one part in `parts` of the total of the terms' absolute values.
fn expect_true_total<N: Number>(runs: [Run<N>], parts: Int, largest: N) {
  var terms = List<N>(), total = Integer.from_int(0), magnitude = Integer.from_int(0)
  for run in runs {
    terms.grow_by(run.repeats, run.value)
    total = total.add(exact(F64(run.value)).mul_int(run.repeats))
    magnitude = magnitude.add(exact(F64(run.value).abs()).mul_int(run.repeats))
  }

  whole = GapVec<N, Why>.of_values(terms).by_window(Int.max_value())
  of_part = whole.sum(Enough { too_few: :refused }, term => term).answers.values
  for found in of_part + [total_of(terms)] {
    answer = F64(found)
    if terms.any(term => not F64(term).is_finite()) {
      in_order = F64(terms.sum())
      expect if in_order.is_nan() { answer.is_nan() } else { answer == in_order }
    } else if answer.is_finite() {
      expect exact(answer).sub(total).abs().mul_int(parts).compare(magnitude) <= 0
    } else {
      // Finite terms can only overflow, and only if they're large enough to.
      expect not answer.is_nan() and magnitude.compare(exact(F64(largest))) > 0
    }
  }
}

test "a total of F32s is right to a millionth" (runs: List<Run<F32>>) {
  expect_true_total(runs, 1_000_000, F32.max_value())
}

test "a total of F64s is right to one part in 10^14" (runs: List<Run<F64>>) {
  expect_true_total(runs, 10.pow(14), F64.max_value())
}

type Degrees = distinct F32

// Terms of one magnitude round and cancel each other most. These powers of two take them from the
// smallest float up to where their total overflows.
test "so is a total at either end of the floats' range, or in the user's own type" (
  runs: List<Run<Int>>,
) {
  for power in [-1100, -63, 950] {
    wide = runs.map(run => Run { value: (F64(run.value) / 3.0).ldexp(power), repeats: run.repeats })
    expect_true_total(wide, 10.pow(14), F64.max_value())
  }

  for power in [-170, -63, 54] {
    narrow = runs.map(run => Run {
      value: Degrees((F64(run.value) / 3.0).ldexp(power)),
      repeats: run.repeats,
    })

    expect_true_total(narrow, 1_000_000, Degrees(F32.max_value()))
  }
}

test "so is a total that comes close to overflowing, whatever comes next" {
  (largest, sign) = (F64.max_value(), each(1.0, -1.0))
  step = largest - largest.nextafter(0.0)
  small = Run { value: sign * step * each(0.25, -0.25, -1.5), repeats: each(1, 3) }
  large = Run { value: sign * largest, repeats: 1 }
  last = Run { value: each(0.0, largest, -largest, F64.infinity(), -F64.infinity()), repeats: 1 }
  expect_true_total(each([small, large, last], [large, small, last]), 10.pow(14), largest)
}

// A Duration's `+` clamps where an Int's would panic, and what it cuts off has to stay lost.
test "durations add up as a List's do" (drawn: List<Duration>) {
  longest = Duration.from_ms(Int.max_value())
  for terms in [drawn, [longest, 1s, -longest] + drawn, drawn + [-longest, -longest, 1s]] {
    expect total_of(terms) == terms.sum()
  }
}

test "a total of integers only panics if a List's would" (terms: List<Int>) {
  var fitting = List<Int>(), total = 0
  for term in terms {
    total = total.checked_add(term) else continue
    fitting.push(term)
  }

  expect total_of(fitting) == total
}
