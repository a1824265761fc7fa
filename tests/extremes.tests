// `min` and `max` of values that hold a NaN, and so don't all compare.
import gapvec { Enough, GapVec }
import ./helpers { Why }

type Pair = (F64, F64)

const nan = F64.nan()

// Returns the min and the max as text, since a NaN isn't equal to itself. They have to be the same
// for the vector and for one window that covers it.
fn extremes<T: Owned + Ordered + Copy + Shown>(values: [T]) -> Text {
  column = GapVec<T, Why>.of_values(values)
  window = column.by_window(values.size)
  enough = Enough<Why> { too_few: :refused }
  of_window = "{window.min(enough).answers.values[0]} to {window.max(enough).answers.values[0]}"
  expect column.min().answer is some(least)
    and column.max().answer is some(greatest)
    and "{least} to {greatest}" == of_window

  of_window
}

fn in_any_order<T: Copy>(a: T, b: T, c: T) -> List<T> {
  var values: List<T> = [a]
  values.insert(each(0..=1), b)
  values.insert(each(0..=2), c)
  values
}

test "a NaN in a later field doesn't win if an earlier field decides" {
  expect extremes(in_any_order<Pair>((1.0, 2.0), (5.0, nan), (9.0, 1.0))) == "(1, 2) to (9, 1)"
  expect extremes(in_any_order<Pair>((1.0, 2.0), (9.0, nan), (5.0, 1.0))) == "(1, 2) to (9, NaN)"
}

test "a NaN wins over a value that it doesn't compare with" {
  expect extremes(in_any_order<Pair>((9.0, 1.0), (9.0, nan), (1.0, 2.0))) == "(1, 2) to (9, NaN)"
  expect extremes(in_any_order<Pair>((1.0, 2.0), (nan, 3.0), (9.0, 1.0))) == "(NaN, 3) to (NaN, 3)"
  expect extremes(in_any_order(1.0, nan, 9.0)) == "NaN to NaN"
}

test "a NaN that's beaten doesn't hide one that isn't" {
  expect extremes(in_any_order<Pair>((5.0, nan), (nan, 3.0), (9.0, 1.0))).ends_with("to (NaN, 3)")
  expect extremes(in_any_order<Pair>((5.0, nan), (nan, 3.0), (1.0, 1.0))).starts_with("(NaN, 3) to")
}

data Reading { degrees: F32, humidity: F64 }
Reading is Ordered

test "records go by their fields too" {
  cold = Reading { degrees: 1.0, humidity: 2.0 }
  hot = Reading { degrees: 9.0, humidity: 1.0 }
  expect extremes(in_any_order(cold, Reading { degrees: 5.0, humidity: nan }, hot))
    == "{cold} to {hot}"
}
