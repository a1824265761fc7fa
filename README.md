# gapvec
gapvec is a Stet package for data with holes in it, such as survey answers and sensor columns. Its vector holds either a value at each position or your own reason why there isn't one, so a skipped question stays different from a broken probe. You can merge vectors, fill short gaps, filter them and add them up, and each answer tells you what it left out.

## Getting started
In your program's folder, run `stet add DIR lab/gapvec`, where DIR is this folder. Then put this in src/main.stet, and run `stet run`:

```stet
import lab/gapvec { GapVec, Reason }

type Fault = missed | broken

Fault is Reason {
  fn priority(self) -> Int { if self == :broken { 2 } else { 1 } }
  fn is_fillable(self) -> Bool { self == :missed }
}

fn main() {
  var probe = GapVec<Int, Fault>.of_optionals([18, none, 21, none], :missed)
  probe.push(:absent(:broken))

  filled = probe.fill_forward(max_gap: 2)
  Console.print("{filled}")  // [18, 18, 21, <missed>, <broken>]

  is_warm = filled.map(degrees => degrees > 20)
  Console.print("{filled.filter(is_warm, unknown: :drop)}")  // [21]

  total = filled.sum(Int)
  Console.print("{total.answer} from {total.used} readings")  // 57 from 3 readings
  Console.print("{total.left_out_total()} left out")  // 2 left out
}
```

Each of your reasons has a priority, and says whether it may be filled. When two absences meet, the higher priority survives, and the earlier one wins a tie. A reason can be of any type that could be a Map's key, such as `broken(code)`.

For a longer demo, which merges two probes, run `stet run examples/greenhouse.stet` in this folder.

## Calls
A `Slot` is what one position holds: `:present(value)` or `:absent(reason)`. A `Mask` is a vector of Bools whose absences are its unknowns, so `map` and `zip_with` can make one.

| Call | What it does |
|-|-|
| `new()`, `of(slots)`, `of_values(values)`, `of_optionals(values, reason)` | Make a vector. |
| `push(slot)`, `set(position, slot)` | Add a position, or replace one. |
| `at(position)`, `get(position)`, `slots()` | Read a position, or all of them. Out of range, `get` returns none. |
| `size`, `values`, `reasons` | Give the number of positions, and the values or the reasons in order. |
| `map(f)`, `and_then(f)` | Transform the present values. For `and_then`, `f` returns a Slot, so it can reject one. |
| `zip_with(other, f)` | Combines two vectors where both are present. |
| `gapvec.first_present(vectors)` | Takes each value from the first vector that has one. |
| `fill_forward(max_gap)`, `fill_forward(max_gap, width)` | Carry values across short gaps. |
| `filter(mask, unknown)` | Keeps the positions where the mask is true. Where it's unknown, you choose `:drop`, `:keep`, or `:mark_absent`, which leaves a hole. |
| `presence_mask()`, `reason_mask(reason)` | Make a mask of what's present, or of what's absent for one reason. |
| `gapvec.both(a, b)`, `gapvec.either(a, b)`, `gapvec.negated(a)` | Combine masks. False and unknown is false, and true or unknown is true. |
| `fold(initial, step)`, `sum(term)`, `min()`, `max()`, `mean()` | Return the `answer`, how many values were `used`, and how many were `left_out` for each reason. With no values, the sum is 0 and the last three are none. |
| `by_group(keys)`, `by_window(width)` | Split the vector into parts, for a summary. |

Your function is called once for each value, in order. If it fails, it isn't called again, and its failure reaches you. Calls that take several vectors fail with `SizeMismatch` if their sizes differ.

## Filling gaps
A gap is a whole run of absences. `fill_forward` fills it with the value before it, if all of it fits `max_gap` and every reason in it is fillable. A gap at the end can be filled, but one at the start can't. For no limit, pass `Int.max_value()`.

If a column holds one day after another, give `fill_forward` the `width` that you give `by_window`. A gap is then filled only if all of it is in the same window as the value before it. With a limit of 1:

| Column | Width | Result |
|-|-|-|
| [18, 20, 31, missed, 12, 13] | 2 | It becomes [18, 20, 31, 31, 12, 13]. |
| [18, 20, 31, missed, 12, 13] | 3 | It's unchanged, since 31 was read the day before. |
| [18, 20, 31, missed, missed, 13] | 2 | It's unchanged at any limit, since a gap is never filled in part. |

## Summaries by group and by window
Split a column, and then call `fold`, `sum`, `min`, `max` or `mean` on the split. The first argument says how many values are enough, and the others are as for a vector.

```stet
import lab/gapvec { Enough, GapVec, Reason }

type Fault = missed | thin

Fault is Reason {
  fn priority(self) -> Int { if self == :thin { 2 } else { 1 } }
  fn is_fillable(self) -> Bool { self == :missed }
}

fn main() {
  probe = GapVec<Int, Fault>.of_optionals([18, 20, none, none, none, 40], :missed)
  pairs = probe.by_window(2).mean(Enough { least_percent: 75, too_few: :thin })
  Console.print("{pairs.answers}")  // [19, <missed>, <thin>]

  room = GapVec<Text, Fault>.of_optionals(["hall", "hall", "shed", none, "hall", "shed"], :missed)
  peaks = probe.by_group(room).max(Enough { least_count: 2, too_few: :thin })
  Console.print("{peaks.answers}")  // [20, <thin>]
  for part in peaks.parts {
    Console.print("{part.label}: {part.present} of {part.size}")  // hall: 2 of 3, then shed: 1 of 2
  }

  Console.print("{peaks.unplaced.get(:missed) else 0} had no room")  // 1 had no room
}
```

`by_window` makes consecutive parts, each labeled by its first position, and the last may be shorter. `by_group` makes a part for each distinct present key, in order of first occurrence, and labels it with that key. A key can be of any type that could be a Map's key, so round floats with `map` first.

A part has an answer if it has at least one value, and reaches both `least_count` and `least_percent`, which are 0 unless you give them. The percent is of a group's positions, or of a window's full width even if it's short. The `Summary` that you get has three fields:
- `answers` is an ordinary vector, with a position for each part. A part without an answer shows the strongest of its own reasons and, if it has a value, `too_few`, which loses a tie.
- `parts` has each part's `label` and `size`, how many of its positions are `present`, and how many were `left_out` for each reason.
- `unplaced` counts the positions whose key is absent, under the key's reason, or their own if that's at least as strong.

## Pitfalls
- **Rank unfillable reasons above fillable ones,** since a tie can hide one and let its hole be filled.
- **Rank `too_few` above your fillable reasons too, and don't make it fillable.** Otherwise, filling a summary's answers can put an earlier window's answer over a window that had a reading.
- **Fill before filtering,** or a value can cross a broken probe. With the broken position filtered out first, [1, broken, missed] fills to [1, 1].
- **Fill a growing column afresh from its raw readings.** A filled position counts as an ordinary value, so filling again starts the limit over, and can carry a dead probe's last value forever. To tell which were filled, keep the original's `presence_mask`.
- **Turn NaNs into absences first,** with `and_then`. A NaN is taken ahead of a backup's reading, and comparing it with a limit gives false, not unknown. It also makes `sum`, `min`, `max` and `mean` NaN.
- **The mean of money is a float, and can be slightly off, even in sign.** That of $0.30, -$0.10 and -$0.20 is just below 0. Use `sum` for an exact figure.
- **A total of integers panics if it overflows,** so write `sum(i128)` for huge ones. Plain narrow integers are added as Ints, but a type of your own, such as a `distinct i16`, keeps its range, so write `sum(Int)` for that.
- **`mean` doesn't take a type that has a `where`,** such as a rating from 1 to 5. Write `map(Int).mean()`.
- **A mean of means weighs each part the same,** however many readings it had.
- **A split holds a copy of the column.** Its values have to be `Copy`, and it doesn't see later changes.
- **Changing many positions with `set` can take quadratic time.** Each change between present and absent shifts the positions after it, so build a new vector with `push`.

## Speed
`at`, `get` and `push` take constant time, amortized for `push`. The other calls take at most linear time and memory. For five million Ints, most take 0.1 s or less, and a summary of a million groups takes under 1 s. With a part for every position, a summary takes 1 to 3 s and about 300 bytes a part.

## What's proved
`stet prove` proves these for any values and reasons, within the limits that follow.
- **Storing.** Each position gives back the value or the reason that you put there.
- **Your functions.** They're called once for each present value, in order, never for an absence, and not again after one fails. A summary calls them only for the parts that have an answer. `map`, `and_then` and `zip_with` put each result at its value's position.
- **Reasons.** Wherever absences meet, the highest priority survives, and the earliest wins a tie.
- **Merging.** `first_present` takes the earliest value, and leaves a hole only where every vector has one.
- **Filling.** Just the gaps described above are filled, each of them whole, and nothing else changes.
- **Masks.** They follow three-valued logic, and `filter` keeps just what the mask and your choice for unknowns say.
- **Counts.** A reduction or a summary counts every position once, as a value or under its reason.
- **Answers.** A total of integers, money or durations is what a List's `sum` gives. The min and the max are present values, and no value is less than the min or greater than the max. Those two and the mean are none just when there's no value.
- **Summaries.** The parts are the ones described above. Each has an answer just when it has enough values, and it's the answer for that part alone.

Some proofs cover less than every case:

| This | Is proved only |
|-|-|
| When your function is called | For vectors of Ints, and a function that records its calls and may fail on any one |
| The results that come from your function | If it changes nothing and uses no ports. For `sum` it also mustn't fail, and a vector's `fold` is proved only for a step that collects the values in a list |
| `min` and `max` where there's a NaN | For a whole vector of F64s, or of pairs of an F64 and an F32. The general proofs assume that there's no NaN |
| That filling's windows are `by_window`'s, and that one window is the same as no width | For vectors of Ints |
| That ranking `too_few` as advised keeps filling from covering a reading | For the `max` of Ints, filled without a width |
| That calls end, with no panics but those below | For vectors of Ints, with one sample function for each call and an i128 total for `sum`. It leaves out `left_out_total`, `==`, printing and running out of memory |

Your own claims can build on these. One that says what a summary's totals are, in money or in an integer type of your own, takes a short lemma, as `totals_in_tenths` in [proofs/user_claims.stet](proofs/user_claims.stet) shows.

## What's checked at run time
A call panics on a position that's out of range in `at` or `set`, a negative `max_gap` or `least_count`, a width below 1, a `least_percent` outside 0 to 100, or a running total of integers or money that overflows.

## What's only tested
`stet test --scripts` runs the tests, which are the only check of these:
- A total of floats doesn't drift. On up to 100 million finite terms, barring overflow, its error is at most a millionth of the total of their absolute values for F32s, and 10^-14 of it for F64s.
- `mean` is right to an F64's last place, once each value is converted to an F64.
- NaNs and infinities give the right `sum` and `mean`, and NaNs give the right `min` and `max` in summaries, records, lists and other tuples.
- `==` and printing work, each failure has the right kind, sizes and words, and your function's failure reaches you unchanged.
- The main calls finish on five million positions. Their times and memory above were measured by hand.
