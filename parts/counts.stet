// Counts the positions that a reduction or a summary used, and those that it left out.
part of gapvec

fn GapVec.with_counts<T, R, Answer>(self, take answer: Answer) -> Reduced<Answer, R> {
  claim accounts_for(result, self)
  claim identical(result.answer, old answer)

  proof packing_keeps_order(self)
  proof packing_keeps_counts(self, @size)
  Reduced { answer, used: @values.size, left_out: count_reasons(@reasons) }
}

fn count_reasons<R: Reason>(reasons: [R]) -> Map<R, Int> {
  claim lists_counts(result, reasons)

  var counts = Map<R, Int>()
  for done, reason in reasons {
    invariant counts.values().sum() == done
    invariant every other: R {
      (counts.get(other) else 0) == reasons[..done].count(each => each == other)
    }

    invariant identical(counts.keys(), first_occurrences(reasons[..done]))

    counts.increment(reason)
  }

  counts
}

// Just the reasons that occur are listed, in order of first occurrence, each with its count.
pub spec fn lists_counts<R: Reason>(counts: Map<R, Int>, reasons: [R]) -> Bool {
  counts.values().sum() == reasons.size
    and identical(counts.keys(), first_occurrences(reasons))
    and every reason: R {
      (counts.get(reason) else 0) == reasons.count(each => each == reason)
    }
}

// Each position is counted once: as used if it's present, and otherwise under its own reason. Only
// the reasons that occur are listed, in order of first occurrence.
pub spec fn accounts_for<Answer, T: Owned, R: Reason>(
  reduced: Reduced<Answer, R>,
  vector: GapVec<T, R>,
) -> Bool {
  reduced.used == vector.contents().count(slot => slot is :present(_))
    and reduced.used + reduced.left_out.values().sum() == vector.size
    and identical(reduced.left_out.keys(), first_occurrences(vector.absent_reasons()))
    and every reason: R {
      (reduced.left_out.get(reason) else 0)
        == vector.contents().count(slot => slot is :absent(found) and found == reason)
    }
}

// The items, without any that has come before.
pub spec fn first_occurrences<K: Key>(items: [K]) -> [K] {
  if items.size == 0 { return [] }
  before = first_occurrences(items[..items.size - 1])
  last = items[items.size - 1]
  if before.has(last) { before } else { before + [last] }
}

// Counting in the packed lists gives the same as counting the positions before `end`.
proof fn packing_keeps_counts<T: Owned, R: Reason>(vector: GapVec<T, R>, end: Int) {
  require 0 <= end <= vector.size
  decreases end

  spec rank = vector.presence.rank(end)
  claim 0 <= end - rank <= vector.reasons.size
  claim vector.contents()[..end].count(slot => slot is :present(_)) == rank
  claim every reason: R {
    vector.contents()[..end].count(slot => slot is :absent(found) and found == reason)
      == vector.reasons[..end - rank].count(each => each == reason)
  }

  if end > 0 {
    packing_keeps_counts(vector, end - 1)
    bitmap.rank_steps(vector.presence, end - 1)
    bitmap.rank_is_an_index(vector.presence, end - 1)
    prove identical(vector.contents()[end - 1], vector.unpacked(end - 1))
  }
}
