# gapvec
A vector with holes, for survey answers and sensor columns. It keeps a presence bitmap, the packed values, and your own reason for each absence, so a skipped question stays different from a broken probe.

Add it to a Stet program with `stet add DIR lab/gapvec`, where DIR is this folder. Then declare your reasons, and go:

```stet
import lab/gapvec { GapVec, Reason }

type Fault = missed | broken

Fault is Reason {
  fn priority(self) -> Int { if self == :broken { 2 } else { 1 } }
  fn is_fillable(self) -> Bool { self == :missed }
}

fn main() {
  var probe = GapVec<Int, Fault>.of_optionals([18, none, 21, none], :missed)
  probe.push(:absent(:broken))

  filled = probe.fill_forward(max_gap: 2)
  Console.print("{filled}")  // [18, 18, 21, <missed>, <broken>]

  is_warm = filled.map(degrees => degrees > 20)
  Console.print("{filled.filter(is_warm, unknown: :drop)}")  // [21]

  total = filled.sum(Int)
  Console.print("{total.answer} from {total.used} readings")  // 57 from 3 readings
  Console.print("{total.left_out_total()} left out")  // 2 left out
}
```

examples/greenhouse.stet is a longer demo, which merges two probes. Run it with `stet run examples/greenhouse.stet`.

## Calls
A `Slot` is what one position holds: `:present(value)` or `:absent(reason)`. A reason can be any type that could be a Map's key, such as `broken(code)`.

| Call | What it does |
|-|-|
| `new()`, `of(slots)`, `of_values(values)`, `of_optionals(values, reason)` | Make a vector. |
| `push(slot)`, `set(position, slot)` | Add a position, or replace one. |
| `at(position)`, `get(position)`, `slots()` | Read a position, or all of them. Out of range, `get` returns none, while `at` and `set` panic. |
| `size`, `values`, `reasons` | The number of positions, and the two packed lists. |
| `map(f)`, `and_then(f)` | Transform the present values. For `and_then`, `f` returns a Slot, so it can reject one. |
| `zip_with(other, f)` | Combines two vectors where both are present. Where both are absent, the higher priority survives, and the receiver wins a tie. |
| `gapvec.first_present(vectors)` | Takes each value from the first vector that has one, or else the reason with the highest priority. |
| `fill_forward(max_gap)` | Carries a value across the gap after it, if the whole gap fits and every reason in it is fillable. |
| `filter(mask, unknown)` | Keeps the positions where the mask is true. Where it's unknown, you choose `:drop`, `:keep` or `:mark_absent`. |
| `presence_mask()`, `reason_mask(reason)` | Make a mask of what's present, or of what's absent for one reason. |
| `gapvec.both(a, b)`, `gapvec.either(a, b)`, `gapvec.negated(a)` | Three-valued and, or and not. False and unknown is false, and true or unknown is true. |
| `fold(initial, step)`, `sum(term)`, `min()`, `max()`, `mean()` | Return the `answer`, how many values were `used`, and how many were `left_out` for each reason. |

A `Mask` is a vector of Bools whose absences are its unknowns, so `map` and `zip_with` make one. Calls that take several vectors fail with `SizeMismatch` if their sizes differ. A failure of your own function passes through to you. `sum` panics if its total overflows, so for huge integers write `sum(i128)`.

`at`, `get` and `push` take constant time (amortized for `push`). The rest take at most linear time, about 1 to 15 ns a position for Ints. That includes a `set` that changes a position between present and absent.

## What's proved
- After `of`, `push` and `set`, each position gives back the value or the reason that was put there, and the others are unchanged.
- `map` and `zip_with` give a value exactly where their inputs have values, and it's your function's result for those.
- When two absences meet, in `zip_with`, `first_present`, `filter` or an unknown result of `both` or `either`, the reason with the higher priority survives.
- `fill_forward` fills all of a gap if it has a value before it, fits the limit and has only fillable reasons. It changes nothing else, so no value is carried further than the limit.
- `both`, `either` and `negated` follow three-valued logic, and `filter` keeps just what the mask and your choice for unknowns say, in order.
- `first_present` takes the earliest value, and leaves a hole only where every vector has one.
- A reduction counts each position once: as used if it's present, and otherwise under its own reason.

The proofs are checked for sample types and functions, and are about calls that return. Indexes and overflow are checked at run time.

Your functions are never called on an absent position. The types leave no value there to call them with, and tests record each call. The reductions' answers, `left_out_total`, `of_values`, `of_optionals`, `get`, `and_then`, `presence_mask`, `reason_mask`, `==` and printing are only tested. test/long_columns.stet runs the main operations on five million positions.
