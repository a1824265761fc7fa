// What `map`, `and_then` and `zip_with` return. calls.tests has when they call the user's function.
import gapvec { GapVec, SizeMismatch, Slot, surviving_reason }
import ./helpers { Cell, Column, Length, Why, cells, strongest }

data Rejected { value: u8 }

test "the reason with the higher priority survives, and the first wins a tie" {
  expect surviving_reason(Why.skipped, Why.broken) == :broken
  expect surviving_reason(Why.broken, Why.skipped) == :broken
  expect surviving_reason(Why.refused, Why.dropped) == :refused
  expect surviving_reason(Why.dropped, Why.refused) == :dropped
  expect surviving_reason(Why.error(5), Why.error(4)) == :error(5)
  expect surviving_reason(Why.error(4), Why.error(5)) == :error(4)
}

test "map transforms each value, and keeps each absence" (pattern: List<Cell>, size: Length) {
  slots = cells(pattern, size)
  labels = Column.of(slots).map(value => "#{value}")
  expect labels.size == size
  for at, slot in slots {
    match slot {
      :present(value) => expect labels.at(at) == :present("#{value}")
      :absent(reason) => expect labels.at(at) == :absent(reason)
    }
  }
}

test "and_then may reject a value" (pattern: List<Cell>, size: Length) {
  slots = cells(pattern, size)
  checked = Column.of(slots).and_then<u8>(value => {
    if value > 100 { :absent(:broken) } else { :present(value) }
  })

  expect checked.slots() == slots.map(slot => {
    if slot is :present(101..=255) { Cell.absent(:broken) } else { slot }
  })
}

test "zip_with agrees with plain lists" (a: List<Cell>, b: List<Cell>, size: Length) {
  left = cells(a, size)
  right = cells(b, size)
  zipped = Column.of(left).zip_with(Column.of(right), (x, y) => Int(x) - y)

  var expected = List<Slot<Int, Why>>()
  for at in 0..size {
    if left[at] is :present(x) and right[at] is :present(y) {
      expected.push(:present(Int(x) - y))
    } else {
      expected.push(:absent(strongest([left[at], right[at]])))
    }
  }

  expect zipped.slots() == expected
}

test "vectors of different sizes are refused before anything is called" {
  one = Column.of_values([1])
  two = Column.of_values([1, 2])
  var calls = 0
  expect one.zip_with(two, (_, _) => calls += 1) fails SizeMismatch { expected: 1, found: 2 }
  expect two.zip_with(one, (_, _) => calls += 1) fails SizeMismatch { expected: 2, found: 1 }
  expect calls == 0
}

fn reject_odd(value: u8) -> u8 {
  if value % 2 == 1 { fail Rejected { value } }
  value
}

test "the first failure of the user's function reaches the caller" {
  column = Column.of([:present(2), :absent(:broken), :present(3), :present(5)])
  expect column.map(reject_odd) fails Rejected { value: 3 }
  expect column.and_then(value => Cell.present(reject_odd(value))) fails Rejected { value: 3 }
  expect column.zip_with(column, (a, _) => reject_odd(a)) fails Rejected { value: 3 }
}
