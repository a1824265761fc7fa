# Notes
## Rules that must always hold
1. Each position gives back what I put there: my value, or my reason for its absence.
2. The functions that I pass to a call are never called on an absent position. A reason's `priority` and `is_fillable` aren't among them.
3. When two absences meet, the reason with the higher priority survives. So no part of a summary shows a weaker reason than one of its own, and a part with no values shows one of its own.
4. A gap is filled only if all of it fits the limit and every reason in it is fillable. It's never filled in part, and filling never changes a value that was present.
5. When I fill with a width, a filled position holds a value that was read in its own window. One window that covers the whole column is the same as no width.
6. An unknown in a mask is never taken for true or false unless I say so.
7. Taking the first present value never skips one, and leaves a hole only where every vector has one.
8. A reduction or a summary counts every position exactly once: as a value, or under its reason. In a summary, that's in its own part or as unplaced.
9. A part has an answer just when it has enough values, and then it's the answer that the reduction gives on that part alone.
10. A total of up to 100 million finite floats, barring overflow, is off by at most a millionth of the total of their absolute values for F32s, and 10^-14 of it for F64s. It has the term's type. That goes for a part's total too.
11. No present value is greater than the max, or less than the min.

## Other rules
- In a tie, the earlier reason is the receiver's, or that of the first vector in a list. So a position's own reason wins a tie with its mask's under `:mark_absent`, and with its key's when it's unplaced.
- `first_present` fails with `NoVectors` for an empty list, and checks the size of every vector, even one whose values aren't needed.
- `presence_mask` and `reason_mask` have no unknowns.
- Reasons with different payloads are different reasons, in counts and in `reason_mask`.
- `left_out` and `unplaced` list only the reasons that occur, in order of first occurrence.
- A part keeps its positions in order, and its share of values isn't rounded. A summary goes part after part, and a fold starts afresh in each. An empty column has no parts.
- A width, limit, count or percent that's out of range panics even on an empty column. No width, limit or count is too large.
- The max holds a NaN if any value does that no other is greater than, and the min mirrors that. Tuples and records compare field by field, so [(1, 2), (5, NaN), (9, 1)] has the min (1, 2) and the max (9, 1). If several values with a NaN could be the answer, which one is returned can depend on their order.
- `mean` gives one of the two F64s around the true mean of the converted values, so it's never outside their range. The conversion rounds huge integers too: the mean of 2^62 + 1 and -2^62 is 0.
- With a NaN or an infinity among its terms, `sum` gives what adding them in order does. Finite floats whose running total overflows give an infinity, and a running total of durations is clamped.
- `==` compares values as a List's does, so a vector that holds a NaN isn't equal to itself.
- Printing is for people to read. It doesn't quote text, so the value "<missed>" looks like an absence.
