# Notes
## Open questions about the spec
- **Which reason survives a tie in priority?** The spec doesn't say. The earlier one does: the receiver's, or that of the first vector in a list. So if a fillable reason ties with one that isn't, the order of the vectors decides whether the merged hole gets filled. The alternative is to let the one that isn't fillable win.
- **Is a gap at the very end filled?** It has a value before it, so it is, if it fits the limit as it stands. A caller who later pushes more absences may find that a gap was filled which turned out to be long. One who pushes onto the filled vector and fills again each time carries a dead probe's last value forever. The alternative is to leave a last gap open until a value closes it. A gap at the very start is never filled, since there's nothing to carry.
- **What does a filter do where its mask is unknown?** Dropping the position loses data silently, so the caller has to choose on each call: drop it, keep it, or mark it absent.
- **Are a reason's `priority` and `is_fillable` among "the user's functions"?** No. They're asked about reasons, which only absent positions have. The rule is about the functions that are passed to a call and take values.
- **Should `mean` be exact for huge integers and for money?** It converts each value to an F64 first, which rounds it by up to 1 part in 2^53. That only shows where values cancel: the mean of 2^62 + 1 and -2^62 is 0 and not 0.5, and that of $0.10, $0.20 and -$0.30 is 9e-18 and not 0. The alternative is a separate mean for integers and for Decimals, with a rounding mode. Until then, divide `sum`'s answer by `used`.
- **Should `sum` of floats be exact too?** It adds in order in the term's type, as a List's `sum` does, so rounding piles up. Five million F32s of 21.3 come out 3% high, unless the caller writes `sum(F64)`. The alternative is a separate exact sum for floats.
- **Is a way to correct many positions at once needed?** Packing makes a `set` between present and absent take linear time, so a loop of them is quadratic: 200,000 on 400,000 positions take about 4 s. Building a new vector with `push` is linear.

## Rules that must always hold
1. Each position gives back what I put there: my value, or my reason for its absence.
2. My functions are never called on an absent position.
3. When two absences meet, the reason with the higher priority survives.
4. A gap is filled only if all of it fits the limit and every reason in it is fillable. It's never filled in part, and filling never changes a value that was present.
5. An unknown in a mask is never taken for true or false unless I say so.
6. Taking the first present value never skips one, and leaves a hole only where every vector has one.
7. A reduction accounts for every position: it was either used, or counted under its reason.

## Other rules
- A filled position is an ordinary present value from then on, and reductions count it as used. To tell which were filled, keep the original's `presence_mask`.
- With `:mark_absent`, a position that's already absent keeps its own reason unless the mask's has a higher priority.
- `first_present` fails with `NoVectors` for an empty list, and checks the size of every vector, even one whose values aren't needed.
- A NaN is a present value, and makes `sum`, `min`, `max` and `mean` NaN. To leave NaNs out, turn them into absences with `and_then`.
- `mean` converts each value to an F64, and gives one of the two F64s around the true mean of those. So it doesn't drift on a long column, and is never outside their range.
- `sum` adds integers that are narrower than Int as an Int.
- `==` compares values as a List's does, so a vector that holds a NaN isn't equal to itself.
- Printing is for people to read. It doesn't quote text, so the value "<missed>" looks like an absence.
- With no present values, `sum` is 0, and `min`, `max` and `mean` are none.
- `left_out` lists only the reasons that occur, in order of first occurrence. Reasons with different payloads are counted apart.
- Your function is called once for each value, in order of position, and not again after it fails.
