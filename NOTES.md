# Notes
## Rules that must always hold
1. Each position gives back what I put there: my value, or my reason for its absence.
2. My functions are never called on an absent position.
3. When two absences meet, the reason with the higher priority survives.
4. A gap is filled only if all of it fits the limit and every reason in it is fillable. It's never filled in part, and filling never changes a value that was present.
5. An unknown in a mask is never taken for true or false unless I say so.
6. Taking the first present value never skips one, and leaves a hole only where every vector has one.
7. A reduction accounts for every position: it was either used, or counted under its reason.
8. A summary counts every position exactly once: as a value of its part, as an absence in its part, or as unplaced.
9. A part has an answer just when it has enough values, and then it's the answer that the reduction gives on that part alone.
10. A part with no values is absent for one of its own reasons, and no part shows a weaker reason than one of its own.
11. When I fill with a width, a filled position holds a value that was read in its own window.
12. When one window covers the whole column, the result is the same as filling without a width.
13. A total of up to 100 million finite floats, barring overflow, is off by at most a millionth of the total of their absolute values for F32s, and 10^-14 of it for F64s. It has the term's type. That goes for a part's total too.
14. No present value is greater than the max, or less than the min.

## Other rules
- In a tie of priority the earlier reason survives: the receiver's, or that of the first vector in a list. That holds even if only one of them is fillable, so the order of the vectors can decide whether a hole gets filled.
- A gap at the very end is filled if it fits the limit as it stands. One at the very start never is.
- A filter has no default for where its mask is unknown. The caller chooses on each call.
- "My functions" are those that are passed to a call and take values. A reason's `priority` and `is_fillable` aren't among them.
- A filled position is an ordinary present value from then on, and reductions count it as used. To tell which were filled, keep the original's `presence_mask`.
- With `:mark_absent`, a position that's already absent keeps its own reason unless the mask's has a higher priority.
- `first_present` fails with `NoVectors` for an empty list, and checks the size of every vector, even one whose values aren't needed.
- A NaN is a present value, and makes `sum`, `min`, `max` and `mean` NaN. To leave NaNs out, turn them into absences with `and_then`.
- If several values could be the min or the max and hold a NaN, as (NaN, 3) and (NaN, 4) do, which one is returned can depend on their order.
- `mean` converts each value to an F64, and gives one of the two F64s around the true mean of those. So it doesn't drift on a long column, and is never outside their range. The conversion rounds, which shows where values cancel: the mean of 2^62 + 1 and -2^62 is 0, and that of $0.10, $0.20 and -$0.30 is 9e-18.
- With a NaN or an infinity among its terms, `sum` gives what adding them in order does. Finite floats whose running total overflows give an infinity.
- `sum` adds integers, money and durations in order, as a List's does, and a user's own claims can rely on that. So a running total of durations is clamped, and one of the others panics if it overflows.
- `sum` adds plain integers that are narrower than Int as an Int. A type of the user's own, such as a `distinct i16`, isn't widened: the total keeps that type and panics if it leaves its range, so 154 readings of 213 panic. `sum(Int)` adds them as full integers.
- `==` compares values as a List's does, so a vector that holds a NaN isn't equal to itself.
- Printing is for people to read. It doesn't quote text, so the value "<missed>" looks like an absence.
- There's no call that corrects many positions at once, and a loop of `set`s between present and absent takes quadratic time.
- With no present values, a vector's `sum` is 0, and its `min`, `max` and `mean` are none.
- `left_out` lists only the reasons that occur, in order of first occurrence. Reasons with different payloads are counted apart.
- Your function is called once for each value, in order of position, and not again after it fails.

### Filling window by window
- The windows are those of a summary of that width. A gap is still a whole run of absences in the column, and is filled only if all of it is in the same window as the value before it. It may end on that window's last position.
- A gap that runs on into the next window stays whole: [1, missed, missed, 4] with a width of 2 is unchanged at any limit.
- Absences at the start of a window stay as they are, with their reasons.
- A width below 1 or a negative limit panics, even on an empty column. No width or limit is too large.
- Time and memory grow in line with the column's size, whatever the width.

### Summaries by group and by window
- Each distinct present key makes one part, labeled by that key, with its positions in order. Parts come in order of first occurrence. Keys of another size than the column fail with `SizeMismatch`.
- A key can be any type that a Map's key can, so it can't be a float. A caller rounds floats with `map` first.
- A position whose key is absent is unplaced, under the key's reason. If its value is absent too, it's under the reason that survives, the column's on a tie.
- Windows are consecutive runs of one width from the start, each labeled by its first position. The last may be shorter.
- Enough values means at least one, at least the least count, and at least the least share, with nothing rounded. The share is of a group's positions, or of a window's full width even if it's short. A filled position is a value.
- A part without an answer is absent for the reason with the highest priority among its own absences and, if it has at least one value, "too few". The earliest wins a tie, and "too few" comes last.
- Every part reports its label, its positions, its values and its own absences, whether or not it has an answer. Those absences and the unplaced ones are listed as `left_out` is.
- My function is called once for each value of each part that has an answer, part after part, and for nothing else. A fold starts afresh in each part.
- An empty column has no parts. A width below 1, a negative count or a percent outside 0 to 100 panics. No width or count is too large.
- Time and memory grow in line with the column's size, however many parts there are.
