// What README.md warns of, shown beside what it advises.
import gapvec { GapVec, first_present, negated }
import ./helpers { Usd }
import ./written { Cause, floats, ints, needing }

fn without_broken(column: GapVec<Int, Cause>) -> GapVec<Int, Cause> {
  column.filter(negated(column.reason_mask(:broken)), unknown: :drop)
}

test "filtering before filling lets a value cross a broken probe" {
  column = ints("1 broken broken missed 5")
  expect without_broken(column.fill_forward(1)) == ints("1 missed 5")
  expect without_broken(column).fill_forward(1) == ints("1 1 5")
}

test "a NaN is taken ahead of a backup and compares as false, until it's made an absence" {
  probe = GapVec<F64, Cause>.of_optionals([18.0, F64.nan(), none, 21.0], :missed)
  backup = floats("17 19 20 22")
  expect "{first_present([probe, backup])}" == "[18, NaN, 20, 21]"
  expect "{probe.map(degrees => degrees > 20.0)}" == "[false, false, <missed>, true]"

  checked = probe.and_then<F64>(degrees => {
    if degrees.is_nan() { :absent(:broken) } else { :present(degrees) }
  })

  expect first_present([checked, backup]) == floats("18 19 20 21")
  expect "{checked.map(degrees => degrees > 20.0)}" == "[false, <broken>, <missed>, true]"
}

test "a tie can hide a reason that isn't fillable, and let its hole be filled" {
  (missed, skipped) = (ints("1 missed 3"), ints("1 skipped 3"))
  expect first_present([missed, skipped]).fill_forward(1) == ints("1 1 3")
  expect first_present([skipped, missed]).fill_forward(1) == ints("1 skipped 3")
}

test "filling a column again as it grows carries a value past the limit" {
  var column = ints("7")
  for _ in 0..3 {
    column.push(:absent(:missed))
    column = column.fill_forward(1)
  }

  expect column == ints("7 7 7 7")
  expect ints("7 missed missed missed").fill_forward(1) == ints("7 missed missed missed")
}

test "a split keeps its own copy of the column, and each part weighs the same in a mean of means" {
  var column = ints("10 20 30 100 missed missed")
  expect column.mean().answer == 40.0 and column.mean().used == 4

  windows = column.by_window(3)
  column.set(0, :absent(:broken))
  means = windows.mean(needing()).answers
  expect means == floats("20 100")
  expect means.mean().answer == 60.0 and means.mean().used == 2
  expect column.by_window(3).mean(needing()).answers == floats("25 100")
}

type Rating = Int where 1 <= it <= 5

test "values of a type with a range have a mean once they're plain integers" {
  mean = GapVec<Rating, Cause>.of_optionals([5, none, 4, 2, 4], :skipped).map(Int).mean()
  expect mean.answer == 3.75 and mean.used == 4
  expect mean.left_out == Map.of_pairs([(Cause.skipped, 1)])
}

test "money that adds up to nothing can have a mean below zero" {
  payments = GapVec<Usd, Cause>.of_values([0.30, -0.10, -0.20])
  expect payments.sum(payment => payment).answer == 0.00
  expect payments.mean().answer is some(mean) and -1.0e-17 < mean < 0.0
}
