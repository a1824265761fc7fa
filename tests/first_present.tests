import gapvec { NoVectors, SizeMismatch, first_present }
import ./helpers { Cell, Column, Length, cells, strongest }

test "the first value wins, and otherwise the strongest reason" {
  main = Column.of([:present(1), :absent(:broken), :absent(:skipped), :absent(:dropped)])
  spare = Column.of([:present(2), :absent(:skipped), :absent(:broken), :absent(:refused)])
  manual = Column.of([:absent(:broken), :present(3), :absent(:refused), :absent(:skipped)])
  expect "{first_present([main, spare, manual])}" == "[1, 3, <broken>, <dropped>]"
  expect first_present([main]) == main
}

test "first_present agrees with plain lists" (
  first: List<Cell>,
  rest: List<List<Cell>>,
  size: Length,
) {
  sources = ([first] + rest).map(pattern => cells(pattern, size))
  expected = List.filled_by(size, at => {
    row = sources.map(source => source[at])
    row.first_where(slot => slot is :present(_)) else Cell.absent(strongest(row))
  })

  columns = sources.map(source => Column.of(source))
  expect first_present(columns).slots() == expected
}

test "there has to be a vector, and all have to be the same size" {
  full = Column.of_values([1])
  expect first_present(List<Column>()) fails NoVectors {}

  // The odd one is refused even though none of its values is needed.
  expect first_present([full, full, Column.new()]) fails SizeMismatch { expected: 1, found: 0 }
}
