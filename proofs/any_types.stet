// Has the package's claims proved for any values, reasons and functions. Once proved.stet calls a
// generic function, it's proved only for the types in those calls, unless a generic function that
// has no claim calls it too. So these mustn't be given claims.
part of proved

pub fn any_round_trip<T: Owned + Copy, R: Reason>(
  slots: [Slot<T, R>],
  position: Int,
  correction: Slot<T, R>,
) -> List<Slot<T, R>> {
  var vector = GapVec<T, R>.of(slots)
  vector.set(position, correction)
  vector.slots()
}

pub fn any_read<T: Owned + Copy, R: Reason>(values: [T], optionals: [T?], reason: R) {
  _ = GapVec<T, R>.of_values(values).get(0)
  _ = GapVec<T, R>.of_optionals(optionals, reason).get(0)
}

pub fn any_map<T: Owned, R: Reason, U: Owned, E>(
  vector: GapVec<T, R>,
  transform: fn(T) -> U fails E,
) -> GapVec<U, R> fails E {
  vector.map(transform)
}

pub fn any_and_then<T: Owned, R: Reason, U: Owned, E>(
  vector: GapVec<T, R>,
  transform: fn(T) -> Slot<U, R> fails E,
) -> GapVec<U, R> fails E {
  vector.and_then(transform)
}

pub fn any_zip_with<T: Owned, R: Reason, U: Owned, V: Owned, E>(
  left: GapVec<T, R>,
  right: GapVec<U, R>,
  combine: fn(T, U) -> V fails E,
) -> GapVec<V, R> fails SizeMismatch | E {
  left.zip_with(right, combine)
}

pub fn any_masks<T: Owned + Copy, R: Reason>(
  vector: GapVec<T, R>,
  reason: R,
  unknown: gapvec.IfUnknown,
) {
  present = vector.presence_mask()
  mask = gapvec.both(gapvec.negated(present), gapvec.either(present, vector.reason_mask(reason)))
  _ = vector.filter(mask, unknown)
}

pub fn any_repair<T: Owned + Copy, R: Reason>(
  vectors: [GapVec<T, R>],
  max_gap: gapvec.GapLimit,
  width: gapvec.Width,
) -> GapVec<T, R> {
  gapvec.first_present(vectors).fill_forward(max_gap, width)
}

pub fn any_fold<T: Owned, R: Reason, Answer, E>(
  vector: GapVec<T, R>,
  take initial: Answer,
  step: fn(take Answer, T) -> Answer fails E,
) -> Reduced<Answer, R> fails E {
  vector.fold(initial, step)
}

pub fn any_sum<T: Owned, R: Reason, N: Addable, E>(
  vector: GapVec<T, R>,
  term: fn(T) -> N fails E,
) -> Reduced<N, R> fails E {
  vector.sum(term)
}

pub fn any_extremes<T: Owned + Ordered + Copy, R: Reason>(vector: GapVec<T, R>) -> (T?, T?) {
  (vector.min().answer, vector.max().answer)
}

pub fn any_mean<T: Number, R: Reason>(vector: GapVec<T, R>) -> F64? { vector.mean().answer }

pub fn any_fold_of_parts<Label: Owned + Copy, T: Owned, R: Reason, Answer: Owned + Copy, E>(
  split: Split<Label, T, R>,
  enough: Enough<R>,
  initial: Answer,
  step: fn(take Answer, T) -> Answer fails E,
) -> Summary<Label, Answer, R> fails E {
  split.fold(enough, initial, step)
}

pub fn any_sum_of_parts<Label: Owned + Copy, T: Owned, R: Reason, N: Addable, E>(
  split: Split<Label, T, R>,
  enough: Enough<R>,
  term: fn(T) -> N fails E,
) -> Summary<Label, N, R> fails E {
  split.sum(enough, term)
}

pub fn any_extremes_of_parts<Label: Owned + Copy, T: Owned + Ordered + Copy, R: Reason>(
  split: Split<Label, T, R>,
  enough: Enough<R>,
) -> (Summary<Label, T, R>, Summary<Label, T, R>) {
  (split.min(enough), split.max(enough))
}

pub fn any_mean_of_parts<Label: Owned + Copy, T: Number, R: Reason>(
  split: Split<Label, T, R>,
  enough: Enough<R>,
) -> Summary<Label, F64, R> {
  split.mean(enough)
}

pub fn any_split<T: Owned + Copy, K: Owned + Copy + Key, R: Reason>(
  vector: GapVec<T, R>,
  keys: GapVec<K, R>,
  width: gapvec.Width,
) {
  _ = vector.by_window(width)
  _ = vector.by_group(keys)
}
