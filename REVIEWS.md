# Reviews
## 2027-01-07, at 4fbea78
I found no bug. Some behavior could hurt a user, and is listed for the owner to decide.

### What I tried
All of it ran in built programs that add the package as a user would.
- 6,000 drawn pairs of text columns, of up to 259 positions and with tied reasons, against a model of my own. That covered `set`, filling with and without a width, `first_present`, `zip_with`, the three filters, both kinds of summary and the counts by reason. Every answer agreed.
- Odd values: NaNs, -0.0, F32s, narrow and huge integers, money, durations, optionals, values that can't be copied, and vectors of vectors. Also the largest width and count, sizes that differ, and a function that fails.
- Time at 100,000 to 2 million positions, with patterned, text and tuple keys, a different reason at every position, and folds that build a list or a set. Only item 3 grows out of line. Filling five million positions in windows of 60 took 55 ms.
- Both of README.md's examples, and proving a user's own claims about `map`, filling and summaries.

### For the owner to decide, worst first
Only missed is fillable.
1. **A day's filling depends on the next day.** This is the open question in NOTES.md. With a width of 3 and a limit of 2, the first day of [18, 20, missed, 12, 13, 14] becomes [18, 20, 20]. The same day stays unfilled in [18, 20, missed, missed, 13, 14], and its max at 100 percent goes from 20 to missed. It's filled when it stands alone too, so a finished day can lose its answer when the next day's first reading is missed. The ticket asks for each window to be filled "from its own values alone", "right up to its last position", as cutting the column up by hand would do. Rule 4 forbids filling a gap in part. One of the two has to give.
2. **A NaN in any field of a record wins both `min` and `max`.** For readings of (degrees, humidity), [(1, 2), (5, NaN), (9, 1)] has (5, NaN) as its min and as its max, in a summary too. Yet `<` puts it between the other two, and someone who prints the hottest reading's degrees sees 5 and no NaN. A List does the same, and the claims on `min` and `max` ask for it. NOTES.md only speaks of a value that is itself a NaN.
3. **Correcting many positions with `set` takes quadratic time.** Marking every tenth of a million positions as broken took 20 s, where building the same vector anew took 26 ms. README.md warns of it.
4. **A float `sum` drifts, though `mean` doesn't.** Five million F32 readings of 21.3 add up to 109,538,304, which is 3 percent too much. README.md says to write `sum(F64)`, which gives 106,499,996.
5. **A filled position passes for a reading.** Start with [7], and five times push a missed and fill with a limit of 1: the result is six 7s. And [7, missed, missed, missed], once filled, meets `least_percent: 100` and reports 4 present. README.md mentions both.
6. **A tie can hide a reason that isn't fillable.** If missed and broken have the same priority, `first_present` of [1, missed, 3] and [1, broken, 3] fills to [1, 1, 3]. In the other order it stays [1, broken, 3]. NOTES.md has this as a rule.

### What's called proved
README.md said that most of the proofs hold for any type of value. But a proof "at a sample type" takes every value to equal itself, so it leaves out NaN. In a scratch copy, I made a split's `min` return a part's first value in place of a NaN, and all 185 claims still proved. The committed code gives the NaN, and a test covers it. README.md now says where NaNs are proved. The other rules match their claims.
