# gapvec
A vector with holes, for survey answers and sensor columns. It keeps a presence bitmap, the packed values, and your own reason for each absence, so a skipped question stays different from a broken probe.

Add it to a Stet program with `stet add DIR lab/gapvec`, where DIR is this folder. Then declare your reasons, and go:

```stet
import lab/gapvec { GapVec, Reason }

type Fault = missed | broken

Fault is Reason {
  fn priority(self) -> Int { if self == :broken { 2 } else { 1 } }
  fn is_fillable(self) -> Bool { self == :missed }
}

fn main() {
  var probe = GapVec<Int, Fault>.of_optionals([18, none, 21, none], :missed)
  probe.push(:absent(:broken))

  filled = probe.fill_forward(max_gap: 2)
  Console.print("{filled}")  // [18, 18, 21, <missed>, <broken>]

  is_warm = filled.map(degrees => degrees > 20)
  Console.print("{filled.filter(is_warm, unknown: :drop)}")  // [21]

  total = filled.sum(Int)
  Console.print("{total.answer} from {total.used} readings")  // 57 from 3 readings
  Console.print("{total.left_out_total()} left out")  // 2 left out
}
```

examples/greenhouse.stet is a longer demo, which merges two probes and summarizes them. Run it with `stet run examples/greenhouse.stet`.

## Calls
A `Slot` is what one position holds: `:present(value)` or `:absent(reason)`. A reason can be any type that could be a Map's key, such as `broken(code)`.

| Call | What it does |
|-|-|
| `new()`, `of(slots)`, `of_values(values)`, `of_optionals(values, reason)` | Make a vector. |
| `push(slot)`, `set(position, slot)` | Add a position, or replace one. |
| `at(position)`, `get(position)`, `slots()` | Read a position, or all of them. Out of range, `get` returns none, while `at` and `set` panic. |
| `size`, `values`, `reasons` | The number of positions, and the two packed lists. |
| `map(f)`, `and_then(f)` | Transform the present values. For `and_then`, `f` returns a Slot, so it can reject one. |
| `zip_with(other, f)` | Combines two vectors where both are present. Where both are absent, the higher priority survives, and the receiver wins a tie. |
| `gapvec.first_present(vectors)` | Takes each value from the first vector that has one, or else the reason with the highest priority. |
| `fill_forward(max_gap)` | Carries a value across the gap after it, if the whole gap fits and every reason in it is fillable. For no limit, pass `Int.max_value()`. |
| `fill_forward(max_gap, width)` | Does the same window by window, so no value is carried into another window. See below. |
| `filter(mask, unknown)` | Keeps the positions where the mask is true. Where it's unknown, you choose `:drop`, `:keep` or `:mark_absent`. |
| `presence_mask()`, `reason_mask(reason)` | Make a mask of what's present, or of what's absent for one reason. |
| `gapvec.both(a, b)`, `gapvec.either(a, b)`, `gapvec.negated(a)` | Three-valued and, or and not. False and unknown is false, and true or unknown is true. |
| `fold(initial, step)`, `sum(term)`, `min()`, `max()`, `mean()` | Return the `answer`, how many values were `used`, and how many were `left_out` for each reason. |
| `by_group(keys)`, `by_window(width)` | Split the vector into parts, to get any of those five for every part at once. See below. |

A `Mask` is a vector of Bools whose absences are its unknowns, so `map` and `zip_with` make one. Calls that take several vectors fail with `SizeMismatch` if their sizes differ. A failure of your own function passes through to you. `mean` doesn't take a type that has a `where`, such as a rating from 1 to 5, so write `map(Int).mean()`.

The max is a present value that no other is greater than, and it holds a NaN if any such value does. The min mirrors that. So a plain NaN, which compares with nothing, makes both NaN. But tuples and records compare field by field, so [(1, 2), (5, NaN), (9, 1)] has the min (1, 2) and the max (9, 1).

A total of floats has the term's type, and doesn't drift. On up to 100 million finite terms, barring overflow, its error is at most a millionth of the total of their absolute values for F32s, and 10^-14 of it for F64s.

A total of integers panics if it overflows, so for huge ones write `sum(i128)`. Plain integers that are narrower than Int are added as Ints, but **a total in a type of your own keeps that type and its range.** With `type Tenths = distinct i16`, `sum(reading => reading)` panics once the running total passes 32,767, as it does for 154 readings of 213. Write `sum(Int)` to get 32,802.

**Fill a growing column afresh from its raw readings each time.** A gap at the end is filled, and a filled position is an ordinary value from then on. So if you push onto a filled vector and fill it again, the limit starts over, and a dead probe's last value can be carried forever.

`at`, `get` and `push` take constant time (amortized for `push`). The rest take at most linear time, about 1 to 15 ns a position for Ints, or more for summaries. That includes a `set` that changes a position between present and absent, so to change many positions, build a new vector with `push`.

## Filling window by window
If a column holds one day after another, give `fill_forward` the `width` that you give `by_window`. Each window is then filled from its own values alone, and absences at its start keep their reasons. With a limit of 1:

| Column | Width | Result |
|-|-|-|
| [18, 20, 31, missed, 12, 13] | 3 | Unchanged, since 31 was read the day before. |
| [18, 20, 31, missed, 12, 13] | 2 | [18, 20, 31, 31, 12, 13] |
| [18, 20, 31, missed, missed, 13] | 2 | Unchanged, at any limit. |

**A gap that runs on into the next window isn't filled at all,** as in the last row, because a gap is never filled in part. One that ends on its window's last position is filled as usual.

## Summaries by group and by window
Split a column, and then reduce the split, saying how many values are enough:

```stet
import lab/gapvec { Enough, GapVec, Reason }

type Fault = missed | thin

Fault is Reason {
  fn priority(self) -> Int { if self == :thin { 2 } else { 1 } }
  fn is_fillable(self) -> Bool { self == :missed }
}

fn main() {
  probe = GapVec<Int, Fault>.of_optionals([18, 20, none, none, none, 40], :missed)
  pairs = probe.by_window(2).mean(Enough { least_percent: 75, too_few: :thin })
  Console.print("{pairs.answers}")  // [19, <missed>, <thin>]

  room = GapVec<Text, Fault>.of_optionals(["hall", "hall", "shed", none, "hall", "shed"], :missed)
  peaks = probe.by_group(room).max(Enough { least_count: 2, too_few: :thin })
  Console.print("{peaks.answers}")  // [20, <thin>]
  for part in peaks.parts {
    Console.print("{part.label}: {part.present} of {part.size}")  // hall: 2 of 3, then shed: 1 of 2
  }

  Console.print("{peaks.unplaced.get(:missed) else 0} had no room")  // 1 had no room
}
```

**Rank `too_few` above your fillable reasons, and don't make it fillable.** If missed outranked thin here, the window that read 40 would show missed, and filling the answers could put an earlier window's answer over its reading. A window in which everything was missed still shows missed and can be filled, since `too_few` only competes in a part that has a value.

| Call | What it does |
|-|-|
| `by_group(keys)` | Makes a part for each distinct present key, in order of first occurrence, labeled by that key. A position whose key is absent is unplaced, under the key's reason, or its own if it's absent for one that's at least as strong. |
| `by_window(width)` | Makes consecutive parts of that width, each labeled by its first position. The last may be shorter. |
| `fold(enough, initial, step)`, `sum(enough, term)`, `min(enough)`, `max(enough)`, `mean(enough)` | Reduce each part of a split that has enough values, and return a `Summary`. Your function is called for those parts' values alone, part after part. |

A part has enough values if it has at least one, and reaches both `least_count` and `least_percent`, which are 0 unless you give them. The percent is of a group's positions, or of a window's full width even if it's the short last one. Nothing is rounded, and a filled position counts as a value.

A `Summary` has:
- `answers`, an ordinary vector with one position for each part, which you can fill, mask and split again. A part without an answer is absent for the strongest of its own reasons and, if it has a value, `too_few`. The earliest wins a tie, and `too_few` comes last.
- `parts`, with each part's `label`, its `size`, how many of its positions are `present`, and how many were `left_out` for each reason.
- `unplaced`, which counts by reason the positions that joined no part.

A key can be any type that could be a Map's key, so round floats with `map` first. A summary of answers counts those answers and not the readings behind them, so in a mean of hourly means each hour weighs the same.

A split holds a copy of the column, so its values have to be `Copy`, and you can make several summaries from one. Time and memory are linear. Five million Ints take about 0.1 s in windows of 60, and under 1 s in a million groups. With a part for every position they take 1 to 3 s, and about 300 bytes a part.

## What's proved
- After `of`, `of_values`, `of_optionals`, `push` and `set`, each position holds the value or the reason that was put there, and the others are unchanged. `at`, `get` and `slots` give it back, and `get` is none only out of range. `values` lists the present values and `reasons` the absences' reasons, in order of position.
- `map` and `zip_with` give a value exactly where their inputs have values, and it's your function's result for those. `and_then` gives your function's Slot where there was a value. An absence keeps its reason.
- `map`, `and_then`, `zip_with`, `fold` and `sum` call your function once for each present value (for `zip_with`, each pair), in order, and never for an absent position. After it fails it isn't called again, and the call fails too.
- When two absences meet, in `zip_with`, `first_present`, `filter` or an unknown result of `both` or `either`, the reason with the higher priority survives, and the earlier wins a tie.
- `fill_forward` fills a whole gap with the value before it, if the gap fits the limit and has only fillable reasons. It changes nothing else, so no gap is filled in part, and one call never carries a value further than the limit.
- With a width, there's one more condition: the whole gap and the value before it have to be in the same one of `by_window`'s windows. So a filled position holds a value from its own window. When one window covers the column, the result is the same as without a width.
- `presence_mask` is true just where there's a value, and `reason_mask` just where the reason equals yours, payload and all. Neither has unknowns.
- `both`, `either` and `negated` follow three-valued logic, and `filter` keeps just what the mask and your choice for unknowns say, in order.
- `first_present` takes the earliest value, and leaves a hole only where every vector has one.
- A reduction counts each position once: as used if it's present, and otherwise under its own reason. `left_out` lists just the reasons that occur, in order of first occurrence, and `used` plus `left_out_total()` is the size.
- For integers, money and durations, `sum` gives what a List's `sum` gives for the terms of the present values. A total of floats is only tested. `fold` hands each step's answer to the next.
- `min` and `max` are present values. No present value is less than the min or greater than the max. A max without a NaN is greater than every value that holds one, and the min mirrors that. `mean` depends on the present values alone, though its arithmetic is only tested. All three are none just when no value is present.
- `by_window` and `by_group` make just the parts described above, each with its own positions in order, and `by_group` fails just when the sizes differ. A summary counts every position once: as a value of its part, under its own reason in its part, or as unplaced under the reason that survives.
- A part has an answer just when it has enough values, and it's the answer that the same reduction gives on that part alone. A part without one shows the strongest of its own reasons and, if it has a value, `too_few`, the earliest in a tie. So no part shows a weaker reason than one of its own, and a part with no values shows one of its own.
- If `too_few` isn't fillable and outranks your fillable reasons, filling a summary's answers never changes the answer or the hole of a part that has a value.
- A split's `fold` and `sum` call your function once for each value of each part that has an answer, part after part, and for nothing else. After it fails it isn't called again, and the call fails too.
- These calls end, and don't panic, apart from the checks at run time below and your own function's panics.

### Where the proofs stop
The rules hold for any type of value and any reasons, including those that tie, except as follows:
- What a NaN does to `min` and `max` is proved only for a whole vector of F64s, or of pairs of an F64 and an F32. The general proofs assume that there's no NaN, so they don't cover one in a summary or in any other type.
- When your function is called, and with what, is proved on vectors of Ints, for a function that records its calls and may fail on any one. `fold`'s answer is proved only for a step that collects the values in a list. See proofs/calls.stet.
- The results of `map`, `and_then`, `zip_with` and `sum`, and of a split's `fold` and `sum`, are proved only if your function changes nothing and uses no ports. That `sum` gives the total of its terms also needs a function that can't fail.
- Your own claims about a total of integers, money or durations can rely on its being a List's `sum`. For a summary's totals in money or in an integer type of your own, that takes a short lemma, as `totals_in_tenths` in proofs/user_claims.stet shows.
- Two rules about filling are proved on vectors of Ints: that its windows are `by_window`'s, and that one window is the same as no width. See proofs/filling.stet.
- The rule about filling a summary's answers is proved for the `max` of Ints, filled without a width. See proofs/summaries.stet.
- Ending without a panic is proved on vectors of Ints, with one sample function for each call and an i128 total for `sum`. It leaves out `left_out_total`, `==` and printing, and running out of memory. See proofs/no_panics.stet.

`stet prove --list-claims` mostly names the types of the demo, which is proved first. `stet prove gapvec.stet --list-claims` shows the general proofs, as "at a sample type". The demo doesn't call `sum`, so its run lists the invariants in parts/total.stet as not proved, though proved.stet covers them.

## What's checked at run time
`at` and `set` panic on a position that's out of range, `fill_forward` panics on a negative limit, and `sum` panics if its running total overflows. So do a width below 1, in `fill_forward` or `by_window`, a negative `least_count` and a `least_percent` outside 0 to 100. Tests check that they do.

## What's only tested
- That `mean` is right to an F64's last place, once each value is converted to an F64. It's compared with exact arithmetic, for Ints, floats of every size and money.
- That a total of floats stays within its error, and that a NaN or an infinity gives what it does in a List's `sum`. It's compared with exact arithmetic, for floats of every size, and tried on 100 million terms.
- That a NaN makes `mean` NaN, and that in a summary's `min`, `max` and `mean` it makes just its own part's answer NaN.
- What a NaN does to `min` and `max` in a summary, and in records, lists and other tuples.
- `==`, printing, the sizes in a `SizeMismatch`, which of its two failures `first_present` gives, and the words of each failure.
- That your function's failure reaches you unchanged.
- Speed. test/long_columns.stet runs the main operations on five million positions, in up to as many parts. Memory was measured by hand.
