// Claims that a user might make about their own code. Their program proves the package's claims
// again with its own functions in place, and those may panic on some values, as `+` does.
part of proved

pub fn calibrated(column: Column) -> Column {
  claim result.size == column.size
  claim every position, slot in column.contents() {
    if slot is :present(value) {
      result.contents()[position] is :present(raised) and raised == value + 100
    }
  }

  column.map(value => value + 100)
}

pub fn scaled(column: Column, factor: Int, divisor: Int) -> Column {
  claim result.size == column.size
  claim every position, slot in column.contents() {
    if slot is :absent(_) { result.contents()[position] == slot }
  }

  claim every position, slot in column.contents() {
    if slot is :present(value) and divisor != 0 {
      result.contents()[position] is :present(made) and made == value * factor / divisor
    }
  }

  column.map(value => value * factor / divisor)
}

pub fn decoded(codes: Column, meanings: [Int]) -> Column {
  claim result.size == codes.size
  claim every position, slot in codes.contents() {
    (result.contents()[position] is :present(_)) == (slot is :present(_))
  }

  claim every position, slot in codes.contents() {
    if slot is :present(code) and 0 <= code < meanings.size {
      result.contents()[position] == :present(meanings[code])
    }
  }

  codes.map(code => meanings[code])
}

pub fn doubled_if_positive(column: Column, reason: AnyReason) -> Column {
  claim result.size == column.size
  claim every position, slot in column.contents() {
    if slot is :present(value) and value > 0 {
      result.contents()[position] is :present(doubled) and doubled == value * 2
    }
  }

  column.and_then<Int>(value => if value > 0 { :present(value * 2) } else { :absent(reason) })
}

pub fn spread(high: Column, low: Column) -> Column {
  claim if succeeds { result.size == high.size == low.size }
  claim if succeeds {
    every position, slot in result.contents() {
      if high.contents()[position] is :present(a) and low.contents()[position] is :present(b) {
        slot is :present(difference) and difference == a - b
      }
    }
  }

  high.zip_with(low, (a, b) => a - b)
}

pub fn total_of_doubles(column: Column) -> Int {
  claim result == column.present_values().sum(value => value * 2)

  column.sum(value => value * 2).answer
}

pub fn positions_multiplied(column: Column) -> Int {
  claim result == column.contents().count(slot => slot is :present(_))

  column.fold(1, (product, value) => product * value).used
}

pub fn totals_of_doubles(split: Split<Int, Int, AnyReason>, enough: Enough<AnyReason>) -> Column {
  claim result.size == split.parts.size
  claim every index, slot in result.contents() {
    if slot is :present(total) {
      total == split.parts[index].vector.present_values().sum(value => value * 2)
    }
  }

  split.sum(enough, value => value * 2).answers
}

pub fn products(split: Split<Int, Int, AnyReason>, enough: Enough<AnyReason>) -> Column {
  claim result.size == split.parts.size

  split.fold(enough, 1, (product, value) => product * value).answers
}
