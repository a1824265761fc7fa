// Laws about reducing a whole vector.
part of proved

// The general proofs assume that there's no NaN. This needs no claim, since its calls have the
// reductions' own claims proved for floats.
pub fn float_summary(readings: GapVec<F64, AnyReason>) -> (F64, F64?, F64?, F64?) {
  total = readings.sum(reading => reading).answer
  (total, readings.min().answer, readings.max().answer, readings.mean().answer)
}

// Where only one field of a value is a NaN, it still compares with some of the others.
pub fn pair_extremes(readings: GapVec<(F64, F32), AnyReason>) -> ((F64, F32)?, (F64, F32)?) {
  claim if result.0 is some(least) and result.1 is some(greatest) {
    every reading in readings.present_values() { not reading < least and not reading > greatest }
  }

  (readings.min().answer, readings.max().answer)
}

// The two totals that a user would print add up to the whole column.
pub fn positions_reported<T: Owned + Ordered + Copy, R: Reason>(column: GapVec<T, R>) -> Int {
  claim result == column.size

  least = column.min()
  least.used + least.left_out_total()
}
