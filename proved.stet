// This file is only here for its proofs, and the package's users can't import it. It has the
// rules that are about several calls, or about a particular function that's passed in.
part proofs/any_types, proofs/calls, proofs/no_panics, proofs/user_claims, proofs/summaries
part proofs/filling

import ./gapvec {
  Enough, GapVec, Reason, Reduced, SizeMismatch, Slot, Split, Summary, is_gap, surviving_reason,
}

// A reason that can have any priority, and may be fillable or not.
pub data AnyReason { id: Int, level: Int, fillable: Bool }

pub AnyReason is Reason {
  fn priority(self) -> Int { @level }
  fn is_fillable(self) -> Bool { @fillable }
}

pub type Column = GapVec<Int, AnyReason>
pub type Cell = Slot<Int, AnyReason>

pub fn halves(column: Column) -> Column { column.map(value => value / 2) }

pub fn comparisons(left: Column, right: Column) -> GapVec<Bool, AnyReason> {
  left.zip_with(right, (a, b) => a < b)
}

// Neither the order nor the grouping of a calculation can hide its most important absence.
pub proof fn no_order_hides_a_reason(a: AnyReason, b: AnyReason, c: AnyReason) {
  claim surviving_reason(a, b).level == max(a.level, b.level)
  claim if a.level != b.level { surviving_reason(a, b) == surviving_reason(b, a) }
  claim surviving_reason(surviving_reason(a, b), c) == surviving_reason(a, surviving_reason(b, c))
}

pub fn count_of_values(column: Column) -> Reduced<Int, AnyReason> {
  column.fold(0, (n, _) => n + 1)
}

pub fn total(column: Column) -> Reduced<i128, AnyReason> { column.sum(i128) }

// Floats have a NaN, which the reductions' claims have to allow for.
pub fn float_summary(readings: GapVec<F64, AnyReason>) -> (F64, F64?, F64?, F64?) {
  total = readings.sum(reading => reading).answer
  (total, readings.min().answer, readings.max().answer, readings.mean().answer)
}

// Where only one field of a value is a NaN, it still compares with some of the others.
pub fn pair_extremes(readings: GapVec<(F64, F32), AnyReason>) -> ((F64, F32)?, (F64, F32)?) {
  claim if result.0 is some(least) and result.1 is some(greatest) {
    every reading in readings.present_values() { not reading < least and not reading > greatest }
  }

  (readings.min().answer, readings.max().answer)
}

// The two totals that a user would print add up to the whole column.
pub fn positions_reported<T: Owned + Ordered + Copy, R: Reason>(column: GapVec<T, R>) -> Int {
  claim result == column.size

  least = column.min()
  least.used + least.left_out_total()
}

// A vector that's made, corrected and read back gives what a plain list would.
pub fn round_trip(slots: [Cell], position: Int, correction: Cell) -> List<Cell> {
  require 0 <= position < slots.size

  claim result == slots.with_item_at(position, correction)

  var column = Column.of(slots)
  column.set(position, correction)
  column.slots()
}
