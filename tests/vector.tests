import gapvec { GapVec }
import ./helpers { Cell, Column, Length, Why, cells, reasons_of, values_of }

test "each position gives back what was put there" (pattern: List<Cell>, size: Length) {
  slots = cells(pattern, size)
  column = Column.of(slots)
  expect column.size == size
  expect column.slots() == slots
  expect column.values == values_of(slots)
  expect column.reasons == reasons_of(slots)
}

type Edit = push(Cell) | set(Length, Cell)

test "edits agree with a plain list" (pattern: List<Cell>, size: Length, edits: List<Edit>) {
  var slots = cells(pattern, size), column = Column.of(slots)
  for change in edits {
    match change {
      :push(slot) => {
        slots.push(slot)
        column.push(slot)
      }
      :set(at, slot) => {
        if slots.is_empty() { continue }
        slots[at % slots.size] = slot
        column.set(at % slots.size, slot)
      }
    }

    expect column.slots() == slots
    expect column == Column.of(slots)
  }
}

test "get returns none only outside the vector" {
  names = GapVec<Text, Why>.of([:present("Ann"), :absent(:refused)])
  expect names.at(0) == :present("Ann")
  expect names.get(0) == :present("Ann")
  expect names.get(1) == :absent(:refused)
  expect names.get(each(-1, 2, Int.min_value(), Int.max_value())) is none
  expect Column.new().get(0) is none
}

test "a vector can be made from plain or optional values" {
  expect Column.of_values([4, 5]).slots() == [:present(4), :present(5)]
  expect Column.of_optionals([none, 5], :dropped).slots() == [:absent(:dropped), :present(5)]
}

test "vectors are equal when their positions are" (a: List<Cell>, b: List<Cell>) {
  expect Column.of(a) == Column.of(a)
  expect (Column.of(a) == Column.of(b)) == (a == b)
  expect Column.of([:present(1), :absent(:broken)]) != Column.of([:absent(:broken), :present(1)])
}

test "a vector prints its values and its reasons" {
  expect "{Column.of([:present(3), :absent(:skipped), :present(5)])}" == "[3, <skipped>, 5]"
  expect "{Column.of([:absent(:error(4))])}" == "[<error(4)>]"
  expect "{Column.new()}" == "[]"
}
