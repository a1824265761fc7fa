// The user's function is called once for each value, in order, and not again after it fails. Each
// call that takes such a function has a case in `Operation`.
import gapvec { Enough }
import ./helpers { Cell, Column, Length, Stopped, Why, cells, values_of }

type Operation = map | and_then | zip_with | fold | sum | fold_parts | sum_parts

// Stands in for the user's function. It keeps what it's given, and fails on one chosen call.
data Recorder { seen: List<u8> = [], failing_call: Int? = none }

fn Recorder.record(edit self, value: u8) -> Int {
  call = @seen.size
  @seen.push(value)
  if @failing_call == call { fail Stopped {} }
  value
}

fn run(operation: Operation, column: Column, edit recorder: Recorder) {
  any_value = Enough<Why> { too_few: :skipped }
  match operation {
    :map => _ = column.map(value => recorder.record(value))
    :and_then => _ = column.and_then<Int>(value => :present(recorder.record(value)))
    :zip_with => _ = column.zip_with(column, (value, _) => recorder.record(value))
    :fold => _ = column.fold(0, (_, value) => recorder.record(value))
    :sum => _ = column.sum(value => recorder.record(value))
    :fold_parts => _ = column.by_window(3).fold(any_value, 0, (_, value) => recorder.record(value))
    :sum_parts => _ = column.by_window(3).sum(any_value, value => recorder.record(value))
  }
}

test "the user's function sees each present value once, in order" (
  pattern: List<Cell>,
  size: Length,
) {
  slots = cells(pattern, size)
  for operation in Operation.all {
    var recorder = Recorder {}
    run(operation, Column.of(slots), edit recorder)
    expect recorder.seen == values_of(slots)
  }
}

test "zip_with sees only the pairs that are present" (a: List<Cell>, b: List<Cell>, size: Length) {
  (left, right) = (cells(a, size), cells(b, size))
  var seen = List<(u8, u8)>(), pairs = List<(u8, u8)>()
  _ = Column.of(left).zip_with(Column.of(right), (x, y) => seen.push((x, y)))
  for at in 0..size {
    if left[at] is :present(x) and right[at] is :present(y) { pairs.push((x, y)) }
  }

  expect seen == pairs
}

test "the user's function isn't called again after it fails" {
  column = Column.of([:present(7), :absent(:broken), :present(8), :absent(:skipped), :present(9)])
  call = each(0..3)
  var recorder = Recorder { failing_call: call }
  expect run(each(Operation.all), column, edit recorder) fails Stopped {}
  expect recorder.seen == column.values[..=call]
}

test "a failure stops the calls wherever it comes" (
  pattern: List<Cell>,
  size: Length,
  choice: Length,
) {
  slots = cells(pattern, size) + [Cell.present(1)]
  values = values_of(slots)
  call = choice % values.size
  for operation in Operation.all {
    var recorder = Recorder { failing_call: call }
    expect run(operation, Column.of(slots), edit recorder) fails Stopped {}
    expect recorder.seen == values[..=call]
  }
}

test "the user's function is never called if every position is absent" {
  column = each(Column.new(), Column.of_optionals(List.filled<u8?>(130, none), :dropped))
  var recorder = Recorder {}
  run(each(Operation.all), column, edit recorder)
  expect recorder.seen.is_empty()
}
