// Reduces every part of a split column at once, and leaves a hole where a part has too few values.
part of gapvec

pub type LeastCount = Int where it >= 0
pub type Percent = Int where 0 <= it <= 100

// What a part needs in order to have an answer, besides at least one value.
pub data Enough<R: Reason> {
  least_count: LeastCount = 0,

  // This is a share of a group's positions, or of a window's full width even if it's shorter.
  least_percent: Percent = 0,

  // Why a part that has a value has no answer, if this outranks all of the part's own absences.
  // Rank it above the fillable reasons, or filling the answers can cover such a part's values.
  too_few: R,
}

// What one part holds, whether or not it has an answer.
pub data PartCounts<Label: Owned, R: Reason> {
  label: Label,

  // How many positions it has, and how many of those have a value.
  size: Size,
  present: Size,

  // How many are absent for each reason that occurs, in order of first occurrence.
  left_out: Map<R, Int>,
}

pub data Summary<Label: Owned, Answer: Owned, R: Reason> {
  // These have one entry for each part, in the same order.
  answers: GapVec<Answer, R>,
  parts: List<PartCounts<Label, R>>,

  // How many positions joined no part for each reason that occurs, in order of first occurrence.
  unplaced: Map<R, Int>,
}

// Folds each part that has enough values, starting each from its own copy of `initial`.
pub fn Split.fold<Label, T, R, Answer: Owned + Copy, E>(
  self,
  enough: Enough<R>,
  initial: Answer,
  step: fn(take Answer, T) -> Answer fails E,
) -> Summary<Label, Answer, R> fails E {
  claim if succeeds { reports_on(result, self, enough) }
  claim if succeeds {
    every index, slot in result.answers.contents() {
      if slot is :present(answer) {
        identical(answer, @parts[index].vector.fold(initial, step).answer)
      }
    }
  }

  @summarize(enough, vector => vector.fold(initial, step).answer)
}

// Is like a vector's `sum`, for each part that has enough values. So are `min`, `max` and `mean`.
pub fn Split.sum<Label, T, R, N: Addable, E>(
  self,
  enough: Enough<R>,
  term: fn(T) -> N fails E,
) -> Summary<Label, N, R> fails E {
  claim if succeeds { reports_on(result, self, enough) }
  claim if succeeds {
    every index, slot in result.answers.contents() {
      if slot is :present(answer) { identical(answer, @parts[index].vector.sum(term).answer) }
    }
  }

  @summarize(enough, vector => vector.sum(term).answer)
}

pub fn Split.min<Label, T: Ordered + Copy, R>(self, enough: Enough<R>) -> Summary<Label, T, R> {
  claim reports_on(result, self, enough)
  claim every index, slot in result.answers.contents() {
    if slot is :present(answer) { identical(some(answer), @parts[index].vector.min().answer) }
  }

  @summarize(enough, vector => vector.min().answer else part_had_no_values())
}

pub fn Split.max<Label, T: Ordered + Copy, R>(self, enough: Enough<R>) -> Summary<Label, T, R> {
  claim reports_on(result, self, enough)
  claim every index, slot in result.answers.contents() {
    if slot is :present(answer) { identical(some(answer), @parts[index].vector.max().answer) }
  }

  @summarize(enough, vector => vector.max().answer else part_had_no_values())
}

pub fn Split.mean<Label, T: Number, R>(self, enough: Enough<R>) -> Summary<Label, F64, R> {
  claim reports_on(result, self, enough)
  claim every index, slot in result.answers.contents() {
    if slot is :present(answer) { identical(some(answer), @parts[index].vector.mean().answer) }
  }

  @summarize(enough, vector => vector.mean().answer else part_had_no_values())
}

fn part_had_no_values() -> never { panic("a part with enough values has at least one") }

// Calls `reduce` with each part that has enough values, in order.
fn Split.summarize<Label, T, R, Answer: Owned, E>(
  self,
  enough: Enough<R>,
  reduce: fn(GapVec<T, R>) -> Answer fails E,
) -> Summary<Label, Answer, R> fails E {
  claim if succeeds { reports_on(result, self, enough) }
  claim if succeeds {
    every index, slot in result.answers.contents() {
      if slot is :present(answer) {
        reduce(@parts[index].vector) returns made and identical(answer, made)
      }
    }
  }

  var answers = GapVec<Answer, R>.new()
  for done, part in @parts {
    invariant answers.size == done
    invariant every index, slot in answers.contents() {
      follows_answer_rule(slot, @parts[index].vector, @width, enough)
    }

    // This keeps the search short in users' programs, which prove it again for their functions.
    invariant every index, slot in answers.contents() {
      if slot is :present(answer) {
        reduce(@parts[index].vector) returns made and identical(answer, made)
      }
    }

    proof packing_keeps_order(part.vector)
    answers.push(
      if enough.is_met(part.vector.values.size, @width else part.vector.size) {
        :present(reduce(part.vector))
      } else {
        :absent(part.vector.reason_for_no_answer(enough.too_few))
      }
    )
  }

  Summary { answers, parts: @parts.map(part => part.counts()), unplaced: @unplaced }
}

fn Enough.is_met(self, present: Size, out_of: Int) -> Bool {
  // A window can be as wide as the largest Int, so a product may not fit in one.
  present >= max(@least_count, 1) and i128(present) * 100 >= i128(out_of) * @least_percent
}

// A part with no values is absent for one of its own reasons, so `too_few` doesn't compete there.
fn GapVec.reason_for_no_answer(self, too_few: R) -> R {
  require @size > 0

  claim is_strongest(result, competing_reasons(self, too_few))

  proof packing_keeps_order(self)
  own = strongest_reason(@reasons) else return too_few
  if @values.is_empty() { own } else { surviving_reason(own, too_few) }
}

fn Part.counts<Label: Copy, T, R>(self) -> PartCounts<Label, R> {
  claim describes(result, self)

  proof packing_keeps_order(@vector)
  PartCounts {
    label: @label,
    size: @vector.size,
    present: @vector.values.size,
    left_out: count_reasons(@vector.reasons),
  }
}

// This is all that a summary promises, apart from what its answers are.
pub spec fn reports_on<Label: Owned + Copy, Answer: Owned, T: Owned, R: Reason>(
  summary: Summary<Label, Answer, R>,
  split: Split<Label, T, R>,
  enough: Enough<R>,
) -> Bool {
  summary.answers.size == summary.parts.size == split.parts.size
    and identical(summary.unplaced, split.unplaced)
    and every index, part in split.parts {
      describes(summary.parts[index], part)
        and follows_answer_rule(summary.answers.contents()[index], part.vector, split.width, enough)
    }
}

pub spec fn describes<Label: Owned, T: Owned, R: Reason>(
  counts: PartCounts<Label, R>,
  part: Part<Label, T, R>,
) -> Bool {
  identical(counts.label, part.label)
    and counts.size == part.vector.size
    and counts.present == part.vector.present_values().size
    and lists_counts(counts.left_out, part.vector.absent_reasons())
}

// A part has an answer just when it has enough values, and otherwise shows its strongest reason.
pub spec fn follows_answer_rule<Answer, T: Owned, R: Reason>(
  slot: Slot<Answer, R>,
  vector: GapVec<T, R>,
  width: Int?,
  enough: Enough<R>,
) -> Bool {
  match slot {
    :present(_) => has_enough(vector, width, enough)
    :absent(reason) => {
      not has_enough(vector, width, enough)
        and is_strongest(reason, competing_reasons(vector, enough.too_few))
    }
  }
}

// The part's own reasons in order, and then `too_few` if the part has a value.
pub spec fn competing_reasons<T: Owned, R: Reason>(vector: GapVec<T, R>, too_few: R) -> [R] {
  own = vector.absent_reasons()
  if vector.present_values().size > 0 { own + [too_few] } else { own }
}

pub spec fn has_enough<T: Owned, R: Reason>(
  vector: GapVec<T, R>,
  width: Int?,
  enough: Enough<R>,
) -> Bool {
  count = vector.present_values().size
  count > 0
    and count >= enough.least_count
    and 100 * count >= enough.least_percent * (width else vector.size)
}
