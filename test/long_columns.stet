// Runs each operation on millions of positions, where one that took quadratic time wouldn't finish.
// It checks the answers, and prints how long each took. This file has what its parts share.
//
// This is a script: a program with a `main`, which only `stet test --scripts` builds and runs. The
// ordinary tests, on small inputs, are in tests/.
part operations, many_parts, float_totals

import gapvec { Enough, GapVec, Reason, Slot, both, first_present, negated }

// How many positions a column has, unless a check says otherwise.
const size = 5_000_000

type Fault = missed | thin | broken | error(Int)

Fault is Reason {
  fn priority(self) -> Int {
    match self {
      :missed => 1
      :thin => 2
      :broken | :error(_) => 3
    }
  }

  fn is_fillable(self) -> Bool { self == :missed }
}

type Column = GapVec<Int, Fault>
type Cell = Slot<Int, Fault>

fn needing(least_percent: Int) -> Enough<Fault> { Enough { least_percent, too_few: :thin } }

fn timed<T, E>(name: Str, work: fn() -> T fails E) -> T fails E {
  start = Clock.monotonic()
  answer = work()
  Console.print("{name.pad_end(20)}{Clock.monotonic() - start}")
  answer
}

fn check(name: Str, is_right: Bool) {
  if not is_right { panic("{name} gave the wrong answer") }
}

fn main() {
  check_operations()
  check_many_parts()
  check_float_totals()
}
