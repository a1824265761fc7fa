# Notes
## Open questions about the spec
- **Which reason survives a tie in priority?** The spec doesn't say. The earlier one does: the receiver's, or that of the first vector in a list.
- **Is a gap at the very end filled?** It has a value before it, so it is, if it fits the limit as it stands. A caller who later pushes more absences may find that a gap was filled which turned out to be long. A gap at the very start is never filled, since there's nothing to carry.
- **What does a filter do where its mask is unknown?** Dropping the position loses data silently, so the caller has to choose on each call: drop it, keep it, or mark it absent.
- **Are a reason's `priority` and `is_fillable` among "the user's functions"?** No. They're asked about reasons, which only absent positions have. The rule is about the functions that are passed to a call and take values.

## Rules that must always hold
1. Each position gives back what I put there: my value, or my reason for its absence.
2. My functions are never called on an absent position.
3. When two absences meet, the reason with the higher priority survives.
4. A gap is filled only if all of it fits the limit and every reason in it is fillable. It's never filled in part, and filling never changes a value that was present.
5. An unknown in a mask is never taken for true or false unless I say so.
6. Taking the first present value never skips one, and leaves a hole only where every vector has one.
7. A reduction accounts for every position: it was either used, or counted under its reason.
