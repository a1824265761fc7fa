// What a NaN does to a reduction, and above all to `min` and `max`, since values that hold one
// don't all compare.
import gapvec { Enough, GapVec }
import ./helpers { Why }

type Pair = (F64, F64)

const nan = F64.nan()

// Returns the min and the max as text, since a NaN isn't equal to itself. They have to be the same
// for the vector and for one window that covers it.
fn extremes<T: Owned + Ordered + Copy + Shown>(values: [T]) -> Text {
  column = GapVec<T, Why>.of_values(values)
  window = column.by_window(values.size)
  enough = Enough<Why> { too_few: :refused }
  of_window = "{window.min(enough).answers.values[0]} to {window.max(enough).answers.values[0]}"
  expect column.min().answer is some(least)
    and column.max().answer is some(greatest)
    and "{least} to {greatest}" == of_window

  of_window
}

fn in_any_order<T: Copy>(a: T, b: T, c: T) -> List<T> {
  var values: List<T> = [a]
  values.insert(each(0..=1), b)
  values.insert(each(0..=2), c)
  values
}

test "a NaN is a value, and is never left out" {
  var values: List<F64> = [1.0, 2.0]
  values.insert(each(0..=2), nan)
  column = GapVec<F64, Why>.of_values(values)
  expect column.mean().used == 3
  expect column.sum(value => value).answer.is_nan()
  for answer in [column.mean().answer, column.min().answer, column.max().answer] {
    expect answer is some(number) and number.is_nan()
  }
}

test "a NaN in a later field doesn't win if an earlier field decides" {
  expect extremes(in_any_order<Pair>((1.0, 2.0), (5.0, nan), (9.0, 1.0))) == "(1, 2) to (9, 1)"
  expect extremes(in_any_order<Pair>((1.0, 2.0), (9.0, nan), (5.0, 1.0))) == "(1, 2) to (9, NaN)"
}

test "a NaN wins over a value that it doesn't compare with" {
  expect extremes(in_any_order<Pair>((9.0, 1.0), (9.0, nan), (1.0, 2.0))) == "(1, 2) to (9, NaN)"
  expect extremes(in_any_order<Pair>((1.0, 2.0), (nan, 3.0), (9.0, 1.0))) == "(NaN, 3) to (NaN, 3)"
  expect extremes(in_any_order(1.0, nan, 9.0)) == "NaN to NaN"
}

test "a NaN that's beaten doesn't hide one that isn't" {
  expect extremes(in_any_order<Pair>((5.0, nan), (nan, 3.0), (9.0, 1.0))).ends_with("to (NaN, 3)")
  expect extremes(in_any_order<Pair>((5.0, nan), (nan, 3.0), (1.0, 1.0))).starts_with("(NaN, 3) to")
}

data Reading { degrees: F32, humidity: F64 }
Reading is Ordered

test "records go by their fields too" {
  cold = Reading { degrees: 1.0, humidity: 2.0 }
  hot = Reading { degrees: 9.0, humidity: 1.0 }
  expect extremes(in_any_order(cold, Reading { degrees: 5.0, humidity: nan }, hot))
    == "{cold} to {hot}"
}

// There are few numbers, so that drawn values often agree in their first fields.
table Field     | number: F64 {
  missing       | nan
  negative_zero | -0.0
  zero          | 0.0
  one           | 1.0
}

// Checks an answer against every pair of values. `listed` is the answer that a List gives.
fn expect_unbeaten<T: Ordered + Copy + Shown>(
  answer: T?,
  values: [T],
  listed: T?,
  beats: fn(T, T) -> Bool,
) {
  expect (answer is none) == values.is_empty()
  winner = answer else return
  unbeaten = values.filter(value => not values.any(other => beats(other, value)))
  expect unbeaten.any(value => "{value}" == "{winner}")
  expect (winner != winner) == unbeaten.any(value => value != value)

  // 0 and -0 are equal, but print differently.
  if values.all(value => value == value) { expect listed is some(same) and "{same}" == "{winner}" }
}

fn expect_extremes<T: Owned + Ordered + Copy + Shown>(values: [T]) {
  column = GapVec<T, Why>.of_values(values)
  expect_unbeaten(column.min().answer, values, values.min(), (a, b) => a < b)
  expect_unbeaten(column.max().answer, values, values.max(), (a, b) => a > b)
  if not values.is_empty() { _ = extremes(values) }
}

test "nothing beats the min or the max, which holds a NaN if an unbeaten value does" (
  rows: List<(Field, Field, Field)>,
) {
  expect_extremes(rows.map(row => row.0.number))
  expect_extremes(rows.map(row => (row.0.number, F32(row.1.number))))
  expect_extremes(rows.map(row => (row.0.name.size, row.1.number, row.2.number)))
  expect_extremes(rows.map(row => (row.0.number, (row.1.number, row.2.number))))
}

test "the same goes for lists of different lengths" (rows: List<List<Field>>) {
  expect_extremes(rows.map(row => row.map(field => field.number)))
}
