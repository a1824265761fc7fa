// The other claims are about calls that return, so code that panicked on a rare input would meet
// them all. These say that the calls do end, by returning or failing.
part of proved

pub fn making_ends(slots: [Cell], values: [Int], optionals: [Int?], reason: AnyReason) {
  claim never panics
  claim terminates

  _ = Column.of(slots)
  _ = Column.of_values(values)
  _ = Column.of_optionals(optionals, reason)
}

pub fn reading_ends(column: Column, position: Int) {
  claim never panics
  claim terminates

  _ = column.get(position)
  _ = column.slots()
  if 0 <= position < column.size { _ = column.at(position) }
}

pub fn editing_ends(edit column: Column, position: Int, slot: Cell) {
  claim never panics
  claim terminates

  if 0 <= position < column.size { column.set(position, slot) } else { column.push(slot) }
}

pub fn transforming_ends(left: Column, right: Column, reason: AnyReason) {
  claim never panics
  claim terminates

  _ = left.map(value => value / 2)
  _ = left.and_then<Int>(value => if value < 0 { :absent(reason) } else { :present(value) })
  _ = left.zip_with(right, (a, b) => a < b)
}

pub fn filtering_ends(
  column: Column,
  mask: gapvec.Mask<AnyReason>,
  reason: AnyReason,
  unknown: gapvec.IfUnknown,
) {
  claim never panics
  claim terminates

  _ = column.presence_mask()
  _ = column.reason_mask(reason)
  _ = gapvec.negated(mask)
  _ = column.filter(mask, unknown)
}

pub fn joining_ends(left: gapvec.Mask<AnyReason>, right: gapvec.Mask<AnyReason>) {
  claim never panics
  claim terminates

  _ = gapvec.both(left, right) catch _ {}
  _ = gapvec.either(left, right)
}

pub fn repairing_ends(columns: [Column], max_gap: Int) -> Column {
  require max_gap >= 0

  claim never panics
  claim terminates

  gapvec.first_present(columns).fill_forward(max_gap)
}

pub fn filling_by_window_ends(column: Column, max_gap: Int, width: Int) -> Column {
  require max_gap >= 0, width >= 1

  claim never panics
  claim terminates

  column.fill_forward(max_gap, width)
}

pub fn reducing_ends(column: Column) {
  claim never panics
  claim terminates

  _ = column.fold(0, (_, value) => value)
  _ = column.sum(i128)
  _ = column.min()
  _ = column.max()
  _ = column.mean()
}

pub fn summarizing_ends(split: Split<Int, Int, AnyReason>, enough: Enough<AnyReason>) {
  claim never panics
  claim terminates

  _ = split.fold(enough, 0, (_, value) => value)
  _ = split.sum(enough, i128)
  _ = split.min(enough)
  _ = split.max(enough)
  _ = split.mean(enough)
}

pub fn splitting_ends(column: Column, keys: Column, width: Int) {
  require width >= 1

  claim never panics
  claim terminates

  _ = column.by_window(width)
  _ = column.by_group(keys)
}
