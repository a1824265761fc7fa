// How close `mean` comes to the true mean.
import gapvec { GapVec }
import ./helpers { Why }

fn mean_of<T: Number>(take values: List<T>) -> F64? {
  GapVec<T, Why>.of_values(values).mean().answer
}

test "the mean of many timestamps doesn't drift" {
  microseconds = 1_799_318_174_123_457
  expect mean_of(List.filled(10_000, microseconds)) == F64(microseconds)
}

test "the mean of a steady reading is that reading" {
  reading = each(0.1, 21.3, F64.max_value())
  expect mean_of(List.filled(each(3, 5, 1000), reading)) == reading
}

test "large values that cancel don't wipe out a small one" {
  expect mean_of<F64>([1.0e16, 3.0, -1.0e16]) == 1.0
  expect mean_of<F64>([1.0e308, 1.0e308, 5.0 * F64.smallest_normal(), -1.0e308, -1.0e308])
    == F64.smallest_normal()
}
