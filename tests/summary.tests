// Summaries by group and by window, on worked examples.
import gapvec { Enough, GapVec, PartCounts, SizeMismatch, Slot }
import ./helpers { Stopped, Usd }
import ./written { Cause, floats, ints, needing, words }

// Writes counts in their order, which a Map's `==` would ignore.
fn listed(counts: Map<Cause, Int>) -> Text {
  counts.map((cause, count) => "{cause} {count}").join(", ")
}

fn described<Label: Owned + Shown>(parts: [PartCounts<Label, Cause>]) -> List<Text> {
  parts.map(part => "{part.label}: {part.present} of {part.size} ({listed(part.left_out)})")
}

test "means by region, with counts that don't depend on what's enough" {
  income = ints("100 refused 300 50 refused 70 skipped skipped")
  region = words("south north south skipped skipped north missed east")
  (count, expected) =
    each((0, "200 70 skipped"), (2, "200 refused skipped"), (3, "thin refused skipped"))
  means = income.by_group(region).mean(needing(count))
  expect means.answers == floats(expected)
  expect described(means.parts)
    == ["south: 2 of 2 ()", "north: 1 of 2 (refused 1)", "east: 0 of 1 (skipped 1)"]
  expect listed(means.unplaced) == "skipped 2, refused 1"
}

// Appends each value to a list that starts as [0], and records each call of the step.
fn collect(
  percent: Int,
  edit calls: List<Int>,
  failing_value: Int? = none,
) -> List<Slot<List<Int>, Cause>> {
  groups = ints("1 2 3 4 broken 6").by_group(words("a b a refused b a"))
  groups.fold<List<Int>>(needing(percent: percent), [0], (so_far, value) => {
    calls.push(value)
    if value == failing_value { fail Stopped {} }
    so_far + [value]
  }).answers.slots()
}

test "a fold starts afresh in each part, and goes part after part" {
  var calls = List<Int>()
  expect collect(0, edit calls) == [:present([0, 1, 3, 6]), :present([0, 2])]
  expect calls == [1, 3, 6, 2]
}

test "a fold's step isn't called for a part without an answer" {
  var calls = List<Int>()
  expect collect(100, edit calls) == [:present([0, 1, 3, 6]), :absent(:broken)]
  expect calls == [1, 3, 6]
}

test "a step's failure reaches the caller, and ends the calls" {
  var calls = List<Int>()
  expect collect(0, edit calls, failing_value: 3) fails Stopped {}
  expect calls == [1, 3]
}

test "there has to be a key for each position" {
  expect ints("5 6").by_group(ints("1 2 3")) fails SizeMismatch { expected: 2, found: 3 }
  expect ints("5 6").by_group(ints("1")) fails SizeMismatch { expected: 2, found: 1 }
}

test "a window's share is of its full width, and reaching it exactly is enough" {
  windows = ints("1 2 missed 3 4 missed broken 5 6 7").by_window(4)
  (percent, expected) = each((50, "6 9 13"), (75, "6 broken thin"), (76, "thin broken thin"))
  sums = windows.sum(needing(percent: percent), Int)
  expect sums.answers == ints(expected)
  expect described(sums.parts)
    == ["0: 3 of 4 (missed 1)", "4: 2 of 4 (missed 1, broken 1)", "8: 2 of 2 ()"]
}

test "a share isn't rounded" {
  windows = ints("1 missed 3").by_window(3)
  expect windows.max(needing(percent: 66)).answers == ints("3")
  expect windows.max(needing(percent: 67)).answers == ints("thin")
}

test "answers can be filled and summarized again" {
  minutes = ints("10 20 missed missed 30 50 broken missed")
  means = minutes.by_window(2).mean(needing(percent: 100)).answers
  expect means == floats("15 missed 40 broken")

  filled = means.fill_forward(1)
  expect filled == floats("15 15 40 broken")

  least = filled.by_window(4).min(needing(percent: 75))
  expect least.answers == floats("15")
  expect described(least.parts) == ["0: 3 of 4 (broken 1)"]
}

test "a window where everything was missed can be filled, and one with a reading stays a hole" {
  windows = ints("18 20 missed missed 25 27 missed 40 30 31").by_window(2)
  peaks = windows.max(needing(percent: 75)).answers
  expect peaks == ints("20 missed 27 thin 31")
  expect peaks.fill_forward(1) == ints("20 20 27 thin 31")
}

test "a too few that's ranked low only shows in a part with no stronger reason of its own" {
  (column, width, least_percent, expected) = each(
    ("18 20 missed missed 25 27 missed 40 30 31", 2, 75, "20 missed 27 missed 31"),
    ("1 2 missed 3 4 missed broken 5 6 7", 4, 76, "missed broken faint"),
    ("1 missed 3", 3, 67, "missed"),
  )
  peaks = ints(column).by_window(width).max(Enough { least_percent, too_few: :faint })
  expect peaks.answers == ints(expected)
}

test "too few competes only in a group that has a value" {
  groups = ints("missed 5 broken missed 7 missed 9 broken").by_group(words("a b c a b b d d"))
  sums = groups.sum(needing(count: 3), Int)
  expect sums.answers == ints("missed thin broken broken")
  expect described(sums.parts) == [
    "a: 0 of 2 (missed 2)",
    "b: 2 of 3 (missed 1)",
    "c: 0 of 1 (broken 1)",
    "d: 1 of 2 (broken 1)",
  ]
}

test "a short last window has too few only if it has a value" {
  whole = needing(percent: 100)
  expect ints("1 2 missed").by_window(2).sum(whole, Int).answers == ints("3 missed")
  expect ints("1 2 3").by_window(2).sum(whole, Int).answers == ints("3 thin")
}

test "a part with no values has no sum, and the earliest of its own reasons wins a tie" {
  windows = ints("skipped missed missed skipped").by_window(2)
  enough = Enough { least_percent: each(0, 100), too_few: each(Cause.all) }
  expect windows.sum(enough, Int).answers == ints("skipped missed")
}

test "no width or count is too large" {
  widest = ints("5 6").by_window(Int.max_value())
  expect widest.sum(needing(), Int).answers == ints("11")
  expect widest.sum(needing(percent: each(1, 100)), Int).answers == ints("thin")
  expect widest.sum(needing(count: 2), Int).answers == ints("11")
  expect widest.sum(needing(count: each(3, Int.max_value())), Int).answers == ints("thin")
}

test "an empty column has no parts, and nothing unplaced" {
  empty = ints("")
  for split in [
    empty.by_group(empty),
    empty.by_window(1),
    empty.by_window(60),
    empty.by_window(Int.max_value()),
  ] {
    sums = split.sum(needing(), Int)
    expect sums.answers.size == 0 and sums.parts.is_empty() and sums.unplaced.is_empty()
  }
}

test "a part's total may be too large for the values' own type" {
  bytes = GapVec<u8, Cause>.of_values([200, 100])
  expect bytes.by_window(2).sum(needing(), value => value).answers == ints("300")
}

test "a group's total of F32s keeps what each addition would round off" {
  readings = GapVec<F32, Cause>.of_optionals([16_777_216.0, 0.5, 1.0, none, 1.0, 0.25], :missed)
  totals = readings.by_group(words("a b a a a b")).sum(needing(), reading => reading)
  expect totals.parts.map(part => part.label) == ["a", "b"]
  expect totals.answers == GapVec.of_values([16_777_218.0, 0.75])
}

test "a part without an answer isn't added up, so it can't overflow" {
  column = ints("{Int.max_value()} 1 missed 1 2 3")
  expect column.by_window(3).sum(needing(count: 3), Int).answers == ints("thin 6")
}

test "a NaN is a value, and only touches its own part" {
  windows = GapVec<F64, Cause>.of_values([1.0, 0.0 / 0.0, 3.0, 3.0]).by_window(2)
  whole = needing(percent: 100)
  for summary in [windows.min(whole), windows.max(whole), windows.mean(whole)] {
    expect summary.answers.values[0].is_nan() and summary.answers.values[1] == 3.0
  }
}

test "money and text can be summarized too" {
  balances = GapVec<Usd, Cause>.of_values([1.50, -2.25, 4.00]).by_window(2)
  expect balances.sum(needing(), balance => balance).answers.values == [-0.75, 4.00]
  expect balances.mean(needing()).answers.values == [-0.375, 4.0]

  names = words("Bo Ann refused Cyril").by_window(2)
  expect names.min(needing()).answers == words("Ann Cyril")
  expect names.max(needing(count: 2)).answers == words("Bo refused")
}
