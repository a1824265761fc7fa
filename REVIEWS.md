# Reviews
## 2027-01-07, at 4fbea78
I found no bug. Some behavior could hurt a user, and is listed for the owner to decide.

### What I tried
All of it ran in built programs that add the package as a user would.
- 6,000 drawn pairs of text columns, of up to 259 positions and with tied reasons, against a model of my own. That covered `set`, filling with and without a width, `first_present`, `zip_with`, the three filters, both kinds of summary and the counts by reason. Every answer agreed.
- Odd values: NaNs, -0.0, F32s, narrow and huge integers, money, durations, optionals, values that can't be copied, and vectors of vectors. Also the largest width and count, sizes that differ, and a function that fails.
- Time at 100,000 to 2 million positions, with patterned, text and tuple keys, a different reason at every position, and folds that build a list or a set. Only item 3 grows out of line. Filling five million positions in windows of 60 took 55 ms.
- Both of README.md's examples, and proving a user's own claims about `map`, filling and summaries.

### For the owner to decide, worst first
Only missed is fillable.
1. **A day's filling depends on the next day.** This is the open question in NOTES.md. With a width of 3 and a limit of 2, the first day of [18, 20, missed, 12, 13, 14] becomes [18, 20, 20]. The same day stays unfilled in [18, 20, missed, missed, 13, 14], and its max at 100 percent goes from 20 to missed. It's filled when it stands alone too, so a finished day can lose its answer when the next day's first reading is missed. The ticket asks for each window to be filled "from its own values alone", "right up to its last position", as cutting the column up by hand would do. Rule 4 forbids filling a gap in part. One of the two has to give.
2. **A NaN in any field of a record wins both `min` and `max`.** For readings of (degrees, humidity), [(1, 2), (5, NaN), (9, 1)] has (5, NaN) as its min and as its max, in a summary too. Yet `<` puts it between the other two, and someone who prints the hottest reading's degrees sees 5 and no NaN. A List does the same, and the claims on `min` and `max` ask for it. NOTES.md only speaks of a value that is itself a NaN.
3. **Correcting many positions with `set` takes quadratic time.** Marking every tenth of a million positions as broken took 20 s, where building the same vector anew took 26 ms. README.md warns of it.
4. **A float `sum` drifts, though `mean` doesn't.** Five million F32 readings of 21.3 add up to 109,538,304, which is 3 percent too much. README.md says to write `sum(F64)`, which gives 106,499,996.
5. **A filled position passes for a reading.** Start with [7], and five times push a missed and fill with a limit of 1: the result is six 7s. And [7, missed, missed, missed], once filled, meets `least_percent: 100` and reports 4 present. README.md mentions both.
6. **A tie can hide a reason that isn't fillable.** If missed and broken have the same priority, `first_present` of [1, missed, 3] and [1, broken, 3] fills to [1, 1, 3]. In the other order it stays [1, broken, 3]. NOTES.md has this as a rule.

### What's called proved
README.md said that most of the proofs hold for any type of value. But a proof "at a sample type" takes every value to equal itself, so it leaves out NaN. In a scratch copy, I made a split's `min` return a part's first value in place of a NaN, and all 185 claims still proved. The committed code gives the NaN, and a test covers it. README.md now says where NaNs are proved. The other rules match their claims.

## 2027-01-07, at c0e07bd
A second review, which looked where the first didn't. I found no bug, and add five cases for the owner to decide.

### What I tried
- About 40,000 steps in chains, where each call's result feeds the next, against a model with exact fractions. The chains mixed `set`, `push`, filling, merging, masks and means of means, on F64 columns of up to 1,500 positions, with runs across the bitmap's blocks and the lowest and highest priorities. Every answer agreed, and every vector was `==` to one built afresh.
- Shipping: `stet release` of the package, `stet prove deps` in a user's program, and that program's own release under `must only panic explicitly`, with claims about functions that fail, print or change a variable. All passed.
- A vector combined with itself or corrected from its own values, a column changed after it was split, functions that fail midway through text columns, and 64 tasks summarizing one split.
- A gap that README.md names in the proofs: a NaN at every position of windows up to 199 wide, in F32s and F64s. It changed just its own window's answer.
- A column of over 2^32 positions, whose counts, `sum` and `mean` were right. Five million parts took 1 to 3 s and about 300 bytes each, as README.md says.
- Time with keys that are lists, optionals, money, moments, i128s or long texts, with 40,000 vectors to merge, and with large values and reasons. Two things grow out of line. A part without an answer is slow if a huge reason follows many weaker ones: a million missed and then one reason of 20 KB took under a second. And a `fold` that joins text with `+` is quadratic, as a plain loop that calls such a step is, though one that uses `add` is linear.

### For the owner to decide, worst first
Only missed is fillable. The first four follow the written rules.
1. **A window with too few values can be filled over its own reading.** With README.md's reasons, [18, 20, missed, 40, 25, 27] in windows of 2 at 75 percent has the max [20, missed, 27]. Filling those answers gives [20, 20, 27], though the second window's only reading was 40. The `too_few` reason, thin, isn't fillable, but missed outranks it and so hides it. README.md and the demo both rank `too_few` lowest, and README.md suggests filling the answers.
2. **A NaN beats a real reading, and a mask takes it for false.** For the probe [18, NaN, missed, 21], `first_present` with the backup [17, 19, 20, 22] gives [18, NaN, 20, 21], and filling gives [18, NaN, NaN, 21]. The mask `degrees > 20` is false at the NaN and not unknown, so `unknown: :keep` drops it, and the negated mask keeps it even with `:drop`. NOTES.md says that a NaN is a present value, but only gives its effect on reductions.
3. **Filtering first lets a value cross a broken probe.** [1, broken, broken, missed, 5] is unchanged by filling with a limit of 1. Filter out the broken positions and then fill, and it's [1, 1, 5], so the 1 has crossed three positions. README.md doesn't say to fill before filtering.
4. **The mean of money can have the wrong sign, or be off the cent.** That of $0.30, -$0.10 and -$0.20 is -9e-18, so an account that broke even tests as below 0. That of $0.10 and $0.20 is 0.15000000000000002. NOTES.md has this as a rule, and README.md only says that each value is converted to an F64.
5. **`sum` doesn't widen a narrow integer that has its own type.** With `type Tenths = distinct i16`, `sum(reading => reading)` of 154 readings of 213 panics with an overflow, where plain i16s give 32,802. NOTES.md says that integers narrower than Int are added as an Int, with no exception. I didn't count it as a bug, since a List does the same, the total keeps the user's unit, and `sum(Int)` works.
