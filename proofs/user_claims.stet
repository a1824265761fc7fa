// Claims that a user might make about their own code. Their program proves the package's claims
// again with its own functions in place, and those may panic on some values, as `+` does.
part of proved

pub fn calibrated(column: Column) -> Column {
  claim result.size == column.size
  claim every position, slot in column.contents() {
    if slot is :present(value) {
      result.contents()[position] is :present(raised) and raised == value + 100
    }
  }

  column.map(value => value + 100)
}

pub fn scaled(column: Column, factor: Int, divisor: Int) -> Column {
  claim result.size == column.size
  claim every position, slot in column.contents() {
    if slot is :absent(_) { result.contents()[position] == slot }
  }

  claim every position, slot in column.contents() {
    if slot is :present(value) and divisor != 0 {
      result.contents()[position] is :present(made) and made == value * factor / divisor
    }
  }

  column.map(value => value * factor / divisor)
}

pub fn decoded(codes: Column, meanings: [Int]) -> Column {
  claim result.size == codes.size
  claim every position, slot in codes.contents() {
    (result.contents()[position] is :present(_)) == (slot is :present(_))
  }

  claim every position, slot in codes.contents() {
    if slot is :present(code) and 0 <= code < meanings.size {
      result.contents()[position] == :present(meanings[code])
    }
  }

  codes.map(code => meanings[code])
}

pub fn doubled_if_positive(column: Column, reason: AnyReason) -> Column {
  claim result.size == column.size
  claim every position, slot in column.contents() {
    if slot is :present(value) and value > 0 {
      result.contents()[position] is :present(doubled) and doubled == value * 2
    }
  }

  column.and_then<Int>(value => if value > 0 { :present(value * 2) } else { :absent(reason) })
}

pub fn spread(high: Column, low: Column) -> Column {
  claim if succeeds { result.size == high.size == low.size }
  claim if succeeds {
    every position, slot in result.contents() {
      if high.contents()[position] is :present(a) and low.contents()[position] is :present(b) {
        slot is :present(difference) and difference == a - b
      }
    }
  }

  high.zip_with(low, (a, b) => a - b)
}

pub fn column_total_of_doubles(column: Column) -> Int {
  claim result == column.present_values().sum(value => value * 2)

  column.sum(value => value * 2).answer
}

pub type Tenths = distinct i16
pub type Usd = Decimal(2)

// `sum` corrects a total of floats for rounding, and has to leave every other kind as a List's.
pub fn exact_totals(
  bytes: GapVec<u8, AnyReason>,
  readings: GapVec<Tenths, AnyReason>,
  prices: GapVec<Usd, AnyReason>,
  waits: GapVec<Duration, AnyReason>,
) -> (Int, Tenths, Usd, Duration) {
  claim result.0 == bytes.present_values().sum()
  claim result.1 == readings.present_values().sum()
  claim result.2 == prices.present_values().sum()
  claim result.3 == waits.present_values().sum()

  (
    bytes.sum(byte => byte).answer,
    readings.sum(reading => reading).answer,
    prices.sum(price => price).answer,
    waits.sum(wait => wait).answer,
  )
}

pub fn positions_multiplied(column: Column) -> Int {
  claim result == column.contents().count(slot => slot is :present(_))

  column.fold(1, (product, value) => product * value).used
}

pub fn part_totals_of_doubles(
  split: Split<Int, Int, AnyReason>,
  enough: Enough<AnyReason>,
) -> Column {
  claim result.size == split.parts.size
  claim every index, slot in result.contents() {
    if slot is :present(total) {
      total == split.parts[index].vector.present_values().sum(value => value * 2)
    }
  }

  split.sum(enough, value => value * 2).answers
}

pub fn totals_of_parts(split: Split<Int, Int, AnyReason>, enough: Enough<AnyReason>) -> Column {
  claim result.size == split.parts.size
  claim every index, slot in result.contents() {
    if slot is :present(total) { total == split.parts[index].vector.present_values().sum() }
  }

  split.sum(enough, Int).answers
}

// The package can't name a user's own type, so a summary's totals in one take this lemma and step.
pub fn totals_in_tenths(
  split: Split<Int, Tenths, AnyReason>,
  enough: Enough<AnyReason>,
) -> GapVec<Tenths, AnyReason> {
  claim result.size == split.parts.size
  claim every index, slot in result.contents() {
    if slot is :present(total) { total == split.parts[index].vector.present_values().sum() }
  }

  prove every terms: List<Tenths> {
    if gapvec.running_total(terms) is some(total) { total == terms.sum() }
  } by {
    tenths_add_exactly(terms)
  }

  split.sum(enough, reading => reading).answers
}

proof fn tenths_add_exactly(terms: [Tenths]) {
  claim if gapvec.running_total(terms) is some(total) { total == terms.sum() }

  if terms.size > 0 { tenths_add_exactly(terms[..terms.size - 1]) }
}

pub fn products(split: Split<Int, Int, AnyReason>, enough: Enough<AnyReason>) -> Column {
  claim result.size == split.parts.size

  split.fold(enough, 1, (product, value) => product * value).answers
}
