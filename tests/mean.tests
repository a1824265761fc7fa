// How close `mean` comes to the true mean.
import big { Integer }
import gapvec { GapVec }
import ./helpers { Run, Usd, Why, exact }

fn mean_of<T: Number>(take values: List<T>) -> F64? {
  GapVec<T, Why>.of_values(values).mean().answer
}

test "the mean of many timestamps doesn't drift" {
  microseconds = 1_799_318_174_123_457
  expect mean_of(List.filled(10_000, microseconds)) == F64(microseconds)
}

test "the mean of a steady reading is that reading" {
  reading = each(0.1, 21.3, F64.max_value())
  expect mean_of(List.filled(each(3, 5, 1000), reading)) == reading
}

test "large values that cancel don't wipe out a small one" {
  expect mean_of<F64>([1.0e16, 3.0, -1.0e16]) == 1.0
  expect mean_of<F64>([1.0e308, 1.0e308, 5.0 * F64.smallest_normal(), -1.0e308, -1.0e308])
    == F64.smallest_normal()
}

test "the mean of huge numbers doesn't overflow" {
  expect mean_of<F64>([F64.max_value(), F64.max_value()]) == F64.max_value()
  expect mean_of<F64>([1.0e308, 1.0e308, -1.0e308, -1.0e308]) == 0.0
  expect mean_of<Int>([1 << 62, 1 << 62]) == F64(1 << 62)
}

test "the mean of huge floats keeps its sign and its size" {
  huge = each(1.0, -1.0) * F64(2).powi(1023)
  column = GapVec<F64, Why>.of_optionals([huge, huge, none, huge, -huge], :dropped)
  expect column.mean().answer == huge / 2.0
}

test "an infinity isn't scaled away" {
  infinity = each(1.0, -1.0) * F64.infinity()
  expect mean_of<F64>([1.0e308, 1.0e308, infinity]) == infinity
}

// The true mean is strictly between the answer's two neighbors. So the answer is exact if an F64
// can be, and is never outside the range of the values.
fn expect_true_mean<T: Number>(runs: [Run<T>]) {
  var values = List<T>(), total = Integer.from_int(0)
  for run in runs {
    values.grow_by(run.repeats, run.value)
    total = total.add(exact(F64(run.value)).mul_int(run.repeats))
  }

  answer = mean_of(values)
  expect (answer is none) == values.is_empty()
  mean = answer else return

  // An infinity or a NaN settles the answer, whatever the finite values are.
  unbounded = values.map(value => F64(value)).filter(value => not value.is_finite())
  if not unbounded.is_empty() {
    expect if unbounded.sum().is_nan() { mean.is_nan() } else { mean == unbounded.sum() }
    return
  }

  expect mean.is_finite()
  expect exact(mean.nextafter(-F64.infinity())).mul_int(values.size).compare(total) < 0
  expect exact(mean.nextafter(F64.infinity())).mul_int(values.size).compare(total) > 0
}

test "the mean of floats is right to the last place" (runs: List<Run<F64>>) {
  expect_true_mean(runs)
}

test "so is the mean of Ints" (runs: List<Run<Int>>) { expect_true_mean(runs) }

test "so is the mean of F32s" (runs: List<Run<F32>>) { expect_true_mean(runs) }

test "so is the mean of money" (runs: List<Run<Usd>>) { expect_true_mean(runs) }

// Values of one magnitude round and cancel each other most. These powers of two take them from
// the smallest F64 up to where their total overflows.
test "so is a mean at either end of the floats' range" (runs: List<Run<Int>>) {
  for power in [-1137, -1100, -1074, -1030, -63, 952, 960] {
    expect_true_mean(runs.map(run => Run {
      value: F64(run.value).ldexp(power),
      repeats: run.repeats,
    }))
  }
}

test "so is a mean whose total only just fits, or only just doesn't" {
  repeats = each(1..50)
  share = F64.max_value() / F64(repeats)
  value = each(1.0, -1.0) * share.nextafter(each(0.0, share, F64.max_value()))
  expect_true_mean([Run { value, repeats }])
}
