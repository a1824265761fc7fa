// Reduces every part of a split column at once, and leaves a hole where a part has too few values.
part of gapvec

pub type LeastCount = Int where it >= 0
pub type Percent = Int where 0 <= it <= 100

// What a part needs in order to have an answer, besides at least one value.
pub data Enough<R: Reason> {
  least_count: LeastCount = 0,

  // This is a share of a group's positions, or of a window's full width even if it's shorter.
  least_percent: Percent = 0,

  // Why a part has no answer, if this outranks all of the part's own absences.
  too_few: R,
}

// What one part holds, whether or not it has an answer.
pub data PartCounts<Label: Owned, R: Reason> {
  label: Label,

  // How many positions it has, and how many of those have a value.
  size: Size,
  present: Size,

  // How many are absent for each reason that occurs, in order of first occurrence.
  left_out: Map<R, Int>,
}

pub data Summary<Label: Owned, Answer: Owned, R: Reason> {
  // These have one entry for each part, in the same order.
  answers: GapVec<Answer, R>,
  parts: List<PartCounts<Label, R>>,

  // How many positions joined no part for each reason that occurs, in order of first occurrence.
  unplaced: Map<R, Int>,
}

// Folds each part that has enough values, starting each from its own copy of `initial`.
pub fn Split.fold<Label, T, R, Answer: Owned + Copy, E>(
  self,
  enough: Enough<R>,
  initial: Answer,
  step: fn(take Answer, T) -> Answer fails E,
) -> Summary<Label, Answer, R> fails E {
  @summarize(enough, vector => vector.fold(initial, step).answer)
}

// Is like a vector's `sum`, for each part that has enough values. So are `min`, `max` and `mean`.
pub fn Split.sum<Label, T, R, N: Addable, E>(
  self,
  enough: Enough<R>,
  term: fn(T) -> N fails E,
) -> Summary<Label, N, R> fails E {
  @summarize(enough, vector => vector.sum(term).answer)
}

pub fn Split.min<Label, T: Ordered + Copy, R>(self, enough: Enough<R>) -> Summary<Label, T, R> {
  @summarize(enough, vector => vector.min().answer else part_had_no_values())
}

pub fn Split.max<Label, T: Ordered + Copy, R>(self, enough: Enough<R>) -> Summary<Label, T, R> {
  @summarize(enough, vector => vector.max().answer else part_had_no_values())
}

pub fn Split.mean<Label, T: Number, R>(self, enough: Enough<R>) -> Summary<Label, F64, R> {
  @summarize(enough, vector => vector.mean().answer else part_had_no_values())
}

fn part_had_no_values() -> never { panic("a part with enough values has at least one") }

// Calls `reduce` with each part that has enough values, in order.
fn Split.summarize<Label, T, R, Answer: Owned, E>(
  self,
  enough: Enough<R>,
  reduce: fn(GapVec<T, R>) -> Answer fails E,
) -> Summary<Label, Answer, R> fails E {
  var answers = GapVec<Answer, R>.new()
  for part in @parts {
    answers.push(
      if enough.is_met(part.vector.values.size, @width else part.vector.size) {
        :present(reduce(part.vector))
      } else {
        :absent(strongest_reason(part.vector.reasons, enough.too_few))
      }
    )
  }

  Summary { answers, parts: @parts.map(part => part.counts()), unplaced: @unplaced }
}

fn Enough.is_met(self, present: Size, out_of: Int) -> Bool {
  // A window can be as wide as the largest Int, so a product may not fit in one.
  present >= max(@least_count, 1) and i128(present) * 100 >= i128(out_of) * @least_percent
}

// Returns the reason with the highest priority. The earliest wins a tie, and `last` comes last.
fn strongest_reason<R: Reason>(reasons: [R], last: R) -> R {
  var strongest = last
  for reason in reverse reasons { strongest = surviving_reason(reason, strongest) }
  strongest
}

fn Part.counts<Label: Copy, T, R>(self) -> PartCounts<Label, R> {
  PartCounts {
    label: @label,
    size: @vector.size,
    present: @vector.values.size,
    left_out: count_reasons(@vector.reasons),
  }
}
