// Counts the positions that a reduction or a summary used, and those that it left out.
part of gapvec

fn GapVec.with_counts<T, R, Answer>(self, take answer: Answer) -> Reduced<Answer, R> {
  claim accounts_for(result, self)
  claim identical(result.answer, old answer)

  proof packing_keeps_order(self)
  proof counts_are_of_slots(@contents())
  Reduced { answer, used: @values.size, left_out: count_reasons(@reasons) }
}

fn count_reasons<R: Reason>(reasons: [R]) -> Map<R, Int> {
  claim lists_counts(result, reasons)

  var counts = Map<R, Int>()
  for done, reason in reasons {
    invariant counts.values().sum() == done
    invariant every other: R {
      (counts.get(other) else 0) == reasons[..done].count(each => each == other)
    }

    invariant identical(counts.keys(), first_occurrences(reasons[..done]))

    counts.increment(reason)
  }

  counts
}

// Just the reasons that occur are listed, in order of first occurrence, each with its count.
pub spec fn lists_counts<R: Reason>(counts: Map<R, Int>, reasons: [R]) -> Bool {
  counts.values().sum() == reasons.size
    and identical(counts.keys(), first_occurrences(reasons))
    and every reason: R {
      (counts.get(reason) else 0) == reasons.count(each => each == reason)
    }
}

// Each position is counted once: as used if it's present, and otherwise under its own reason.
pub spec fn accounts_for<Answer, T: Owned, R: Reason>(
  reduced: Reduced<Answer, R>,
  vector: GapVec<T, R>,
) -> Bool {
  // A user's proof that counts positions needs this link. It's here and not on `absent_reasons`,
  // where it would get in the way of their proofs about a summary's answers.
  claim every reason: R {
    vector.absent_reasons().count(each => each == reason)
      == vector.contents().count(slot => slot is :absent(found) and found == reason)
  }

  counts_are_of_slots(vector.contents())
  reduced.used == vector.contents().count(slot => slot is :present(_))
    and reduced.used + vector.absent_reasons().size == vector.size
    and lists_counts(reduced.left_out, vector.absent_reasons())
}

// The items, without any that has come before.
pub spec fn first_occurrences<K: Key>(items: [K]) -> [K] {
  if items.size == 0 { return [] }
  before = first_occurrences(items[..items.size - 1])
  last = items[items.size - 1]
  if before.has(last) { before } else { before + [last] }
}

// Counting the values or the reasons gives the same as counting the slots that hold them.
proof fn counts_are_of_slots<T: Owned, R: Reason>(slots: [Slot<T, R>]) {
  claim values_in(slots).size == slots.count(slot => slot is :present(_))
  claim every reason: R {
    reasons_in(slots).count(each => each == reason)
      == slots.count(slot => slot is :absent(found) and found == reason)
  }

  if slots.size > 0 { counts_are_of_slots(slots[..slots.size - 1]) }
}
