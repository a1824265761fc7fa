// Runs the calls on a whole vector, mostly on columns that repeat a pattern of five positions.
part of long_columns

const rounds = size / 5
const missed = Cell.absent(:missed)
const broken = Cell.absent(:broken)

fn repeated(pattern: [Cell]) -> Column { Column.of(pattern.repeat(rounds)) }

fn check_combining(a: Column, b: Column) {
  sums = timed("zip_with", () => a.zip_with(b, (x, y) => x + y))
  check("zip_with", sums == repeated([:present(11), missed, broken, broken, broken]))

  merged = timed("first_present", () => first_present([a, b]))
  check(
    "first_present",
    merged == repeated([:present(1), :present(20), :present(3), broken, broken]),
  )

  is_small = timed("map", () => a.map(x => x < 2))
  mask = timed("both", () => both(negated(is_small), b.reason_mask(:broken)))
  kept = timed("filter", () => a.filter(mask, unknown: :keep))
  check("filter", kept == repeated([:present(3), missed]))
}

fn check_reducing(a: Column) {
  total = timed("sum", () => a.sum(Int))
  check("sum", total.answer == 4 * rounds and total.used == 2 * rounds)
  check(
    "left_out",
    total.left_out.get(:missed) == 2 * rounds and total.left_out.get(:broken) == rounds,
  )

  now = 1_799_318_174_123
  times = repeated([:present(now + 1), missed, :present(now + 3), :present(now + 2), broken])
  check("mean", timed("mean", () => times.mean()).answer == F64(now + 2))
}

// Every other pair holds a NaN, and only the last of those isn't beaten.
fn check_pairs_with_nans() {
  var pairs = GapVec<(F64, F64), Fault>.of_values(
    List.filled_by(size, at => (F64(at), if at % 2 == 0 { F64.nan() } else { 1.0 }))
  )
  pairs.push(:present((F64(size - 1), F64.nan())))
  greatest = timed("max of pairs", () => pairs.max()).answer
  check(
    "max of pairs",
    greatest is some((degrees, humidity)) and degrees == F64(size - 1) and humidity.is_nan(),
  )
}

fn check_splitting(a: Column, b: Column) {
  windows = timed("by_window", () => a.by_window(5).sum(needing(0), Int))
  check("by_window", windows.answers.values == List.filled(rounds, 4))

  groups = timed("by_group", () => a.by_group(b).sum(needing(0), Int))
  check("by_group", groups.answers == Column.of([:present(rounds), missed]))
  check("unplaced", groups.unplaced == Map.of_pairs([(Fault.broken, 3 * rounds)]))
}

fn check_filling(a: Column) {
  filled = timed("fill_forward", () => a.fill_forward(2))
  check("fill_forward", filled == repeated([:present(1), :present(1), :present(3), missed, broken]))

  var one_gap = repeated([missed, missed, missed, missed, missed])
  timed("set", () => one_gap.set(0, :present(7)))
  longest = one_gap.size - 1
  check("a gap that's too long", one_gap.fill_forward(longest - 1) == one_gap)
  check("a gap that just fits", one_gap.fill_forward(longest).sum(Int).answer == 7 * one_gap.size)
  check("a gap across many windows", one_gap.fill_forward(longest, width: 2) == one_gap)
}

// Every tenth number is missed, so every window of 60 starts with an absence.
fn check_filling_by_window() {
  column = Column.of(List.filled_by(size, at => if at % 10 == 0 { missed } else { :present(at) }))
  filled = timed("fill in 60s", () => column.fill_forward(1, width: 60))
  check("the number filled", filled.values.size - column.values.size == 416_666)
  check("the number still missed", filled.reasons.size == 83_334)
  check(
    "fill in 60s",
    filled.slots() == List.filled_by(size, at => {
      if at % 60 == 0 {
        missed
      } else {
        :present(if at % 10 == 0 { at - 1 } else { at })
      }
    }),
  )

  check("fill in 1s", timed("fill in 1s", () => column.fill_forward(1, width: 1)) == column)

  whole = timed("fill in one window", () => column.fill_forward(1, width: size))
  check("fill in one window", whole == column.fill_forward(1))
}

fn check_operations() {
  a = timed("of", () => repeated([:present(1), missed, :present(3), missed, broken]))
  b = repeated([:present(10), :present(20), broken, broken, missed])
  check_combining(a, b)
  check_reducing(a)
  check_pairs_with_nans()
  check_splitting(a, b)
  check_filling(a)
  check_filling_by_window()
}
