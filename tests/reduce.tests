import gapvec { GapVec, Reduced, Slot }
import ./helpers {
  Cell, Column, Length, Usd, Why, cells, expect_listed, reasons_of, stretched, values_of,
}

fn expect_counts<Answer>(reduced: Reduced<Answer, Why>, slots: [Cell]) {
  reasons = reasons_of(slots)
  expect reduced.used == values_of(slots).size
  expect reduced.left_out_total() == reasons.size
  expect_listed(reduced.left_out, reasons)
}

test "a reduction says what it left out, and why" {
  column =
    Column.of([:absent(:broken), :present(200), :absent(:skipped), :present(101), :absent(:broken)])
  left_out = Map.of_pairs([(Why.broken, 2), (Why.skipped, 1)])
  expect column.sum(Int) == Reduced { answer: 301, used: 2, left_out }
  expect column.mean().answer == 150.5
}

test "reasons with different payloads are counted apart, in order of first occurrence" {
  column = Column.of([:absent(:error(5)), :present(1), :absent(:error(4)), :absent(:error(5))])
  left_out = column.max().left_out
  expect left_out.keys() == [:error(5), :error(4)]
  expect left_out.values() == [2, 1]
}

test "reductions agree with a plain list" (pattern: List<Cell>, size: Length) {
  slots = cells(pattern, size)
  values = values_of(slots)
  column = Column.of(slots)

  seen = column.fold(List<u8>(), (so_far, value) => so_far + [value])
  expect seen.answer == values
  expect column.sum(Int).answer == values.sum(Int)
  expect column.min().answer == values.sorted().first()
  expect column.max().answer == values.sorted().last()
  if not values.is_empty() {
    expect column.mean().answer == F64(values.sum(Int)) / F64(values.size)
  }

  expect_counts(seen, slots)
  expect_counts(column.sum(Int), slots)
  expect_counts(column.min(), slots)
  expect_counts(column.max(), slots)
  expect_counts(column.mean(), slots)
}

test "negative values count as negative" {
  column = GapVec<Int, Why>.of_optionals([-3, none, 1], :skipped)
  expect column.sum(Int).answer == -2
  expect column.min().answer == -3 and column.max().answer == 1
  expect column.mean().answer == -1.0
  expect GapVec<Int, Why>.of_optionals([-3, none, -1], :skipped).max().answer == -1
}

// Any total of 200 of these is exact as a float, so the mean has one right answer.
test "reductions of signed values agree with a plain loop" (
  pattern: List<Slot<i32, Why>>,
  size: Length,
) {
  slots = stretched(pattern, size, :absent(:skipped))
  var count = 0, total = 0, least: i32? = none, greatest: i32? = none
  for slot in slots {
    :present(value) = slot else continue
    count += 1
    total += value
    least = min(least else value, value)
    greatest = max(greatest else value, value)
  }

  mean: F64? = if count > 0 { F64(total) / F64(count) } else { none }
  column = GapVec<i32, Why>.of(slots)
  expect column.sum(Int).answer == total
  expect column.min().answer == least and column.max().answer == greatest
  expect column.mean().answer == mean

  // Dividing by a power of two is exact too.
  eighths = column.map(value => F64(value) / 8.0)
  expect eighths.sum(value => value).answer == F64(total) / 8.0
  expect eighths.min().answer == least.map(value => F64(value) / 8.0)
  expect eighths.max().answer == greatest.map(value => F64(value) / 8.0)
  expect eighths.mean().answer == mean.map(value => value / 8.0)
}

test "money and text can be reduced too" {
  balances = GapVec<Usd, Why>.of_optionals([1.50, none, -2.25], :refused)
  expect balances.sum(balance => balance).answer == -0.75
  expect balances.mean().answer == -0.375

  names = GapVec<Text, Why>.of_optionals(["Bo", none, "Ann", "Cyril"], :refused)
  expect names.min().answer == "Ann" and names.max().answer == "Cyril"
  expect names.sum(name => name.size).answer == 10
}

test "a total may be too large for the values' own type" {
  small = Column.of_values([200, 100]).sum(value => value)
  expect small.answer == 300

  huge = GapVec<Int, Why>.of_values([Int.max_value(), Int.max_value()])
  expect huge.sum(i128).answer == 2 * i128(Int.max_value())
}

test "with no values there's no least, greatest or mean" {
  column = each(Column.new(), Column.of([:absent(:refused)]))
  expect column.min().answer is none and column.max().answer is none
  expect column.mean().answer is none
  expect column.sum(Int).answer == 0 and column.sum(Int).used == 0
}

data TooLarge {}

test "a failure of the user's function ends the reduction" {
  column = Column.of_values([200, 100])
  expect column.fold(
    u8(0),
    (total, value) => total.checked_add(value) else fail TooLarge {},
  ) fails TooLarge {}
  expect column.sum(value => value.checked_add(100) else fail TooLarge {}) fails TooLarge {}
}
