// Laws about what a vector holds, and about the reasons that meet in one.
part of proved

// A vector that's made, corrected and read back gives what a plain list would.
pub fn round_trip(slots: [Cell], position: Int, correction: Cell) -> List<Cell> {
  require 0 <= position < slots.size

  claim result == slots.with_item_at(position, correction)

  var column = Column.of(slots)
  column.set(position, correction)
  column.slots()
}

// Neither the order nor the grouping of a calculation can hide its most important absence.
pub proof fn no_order_hides_a_reason(a: AnyReason, b: AnyReason, c: AnyReason) {
  claim surviving_reason(a, b).level == max(a.level, b.level)
  claim if a.level != b.level { surviving_reason(a, b) == surviving_reason(b, a) }
  claim surviving_reason(surviving_reason(a, b), c) == surviving_reason(a, surviving_reason(b, c))
}
