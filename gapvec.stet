// A vector with holes. It packs its present values densely, and records the user's own reason for
// each position that's absent.

pub module

part parts/survival, parts/combine, parts/masks, parts/first_present, parts/fill
part parts/reduce, parts/counts, parts/total, parts/extremes, parts/mean
part parts/split, parts/summary

import math { ExactSum }
import ./bitmap { Bitmap }

// The user's own type for why a position has no value.
pub trait Reason: Owned + Copy + Key {
  // When two absences meet, the reason with the higher priority survives.
  priority(self) -> Int uses nothing

  // Whether an absence for this reason may be filled with the value before it.
  is_fillable(self) -> Bool uses nothing
}

// What one position holds.
pub type Slot<T, R> = present(T) | absent(R)

pub type GapVec<T: Owned, R: Reason> {
  pub readonly size: Size,
  presence: Bitmap,

  // The present values, and the reasons for the absences, each packed in order of position.
  pub readonly values: List<T>,
  pub readonly reasons: List<R>,
}
  claim @size == @presence.size
  claim @values.size == @presence.rank(@size)
  claim @values.size + @reasons.size == @size

GapVec is Equal

pub fn GapVec.new() -> GapVec<T, R> {
  claim result.size == 0

  GapVec { size: 0, presence: Bitmap.new(), values: [], reasons: [] }
}

pub fn GapVec.of(take slots: List<Slot<T, R>>) -> GapVec<T, R> {
  claim identical(result.contents(), old slots)

  var vector = GapVec<T, R>.new()
  for slot in take slots { vector.push(slot) }

  vector
}

// Returns a vector that has no absences.
pub fn GapVec.of_values(take values: List<T>) -> GapVec<T, R> {
  claim result.size == (old values).size
  claim every position, value in old values {
    identical(result.contents()[position], :present(value))
  }

  var vector = GapVec<T, R>.new()
  for value in take values { vector.push(:present(value)) }
  vector
}

// Returns a vector in which each none is absent for the same reason.
pub fn GapVec.of_optionals(take values: List<T?>, reason: R) -> GapVec<T, R> {
  claim result.size == (old values).size
  claim every position, optional in old values {
    match optional {
      some(value) => identical(result.contents()[position], :present(value))
      none => identical(result.contents()[position], :absent(reason))
    }
  }

  var vector = GapVec<T, R>.new()
  for optional in take values {
    vector.push(if take optional is some(value) { :present(value) } else { :absent(reason) })
  }

  vector
}

pub fn GapVec.push(edit self, take slot: Slot<T, R>) {
  claim identical(@contents(), (old self).contents() + [old slot])

  @presence.push(slot is :present(_))
  @size += 1
  match take slot {
    :present(value) => @values.push(value)
    :absent(reason) => @reasons.push(reason)
  }

  prove every position in 0..old @size {
    identical(@unpacked(position), (old self).unpacked(position))
  } by {
    bitmap.rank_is_an_index(old @presence, position)
  }

  prove identical(@unpacked(old @size), old slot)
}

// Replaces what a position holds. Changing it between present and absent takes time in proportion
// to the positions after it, since the packed lists have to shift.
pub fn GapVec.set(edit self, position: Int, take slot: Slot<T, R>) {
  require 0 <= position < @size

  claim identical(@contents(), (old self).contents().with_item_at(position, old slot))

  proof bitmap.rank_is_an_index(@presence, position)
  proof bitmap.rank_grows(@presence, position, @size)
  rank = @presence.rank(position)
  was_present = @presence.has(position)
  match take slot {
    :present(value) if was_present => @values[rank] = value
    :absent(reason) if not was_present => @reasons[position - rank] = reason
    :present(value) => {
      _ = @reasons.remove(position - rank)
      @values.insert(rank, value)
      @presence.flip(position)
    }
    :absent(reason) => {
      _ = @values.remove(rank)
      @reasons.insert(position - rank, reason)
      @presence.flip(position)
    }
  }

  prove every other in 0..@size {
    identical(
      @unpacked(other),
      if other == position { old slot } else { (old self).unpacked(other) },
    )
  } by {
    bitmap.rank_is_an_index(old @presence, other)
    bitmap.rank_steps(old @presence, min(other, position))
    if other != position {
      bitmap.rank_grows(old @presence, min(other, position) + 1, max(other, position))
    }
  }
}

// Returns what a position holds, borrowing its value.
pub fn GapVec.at(self, position: Int) -> Slot<read T, R> {
  require 0 <= position < @size

  claim match result {
    :present(value) => identical(@contents()[position], :present(value))
    :absent(reason) => identical(@contents()[position], :absent(reason))
  }

  proof bitmap.rank_is_an_index(@presence, position)
  rank = @presence.rank(position)
  if @presence.has(position) { :present(@values[rank]) } else { :absent(@reasons[position - rank]) }
}

// Is like `at`, but returns none if the position is out of range.
pub fn GapVec.get(self, position: Int) -> Slot<read T, R>? {
  claim (result is not none) == (0 <= position < @size)
  claim if result is some(:present(value)) { identical(@contents()[position], :present(value)) }
  claim if result is some(:absent(reason)) { identical(@contents()[position], :absent(reason)) }

  if 0 <= position < @size { @at(position) } else { none }
}

// Returns a copy of what each position holds.
pub fn GapVec.slots<T: Copy, R>(self) -> List<Slot<T, R>> {
  claim identical(result, @contents())

  List.filled_by(@size, position => @copy_at(position))
}

fn GapVec.copy_at<T: Copy, R>(self, position: Int) -> Slot<T, R> {
  require 0 <= position < @size

  claim identical(result, @contents()[position])

  match @at(position) {
    :present(value) => :present(value)
    :absent(reason) => :absent(reason)
  }
}

// Prints as in "[3, <skipped>, 5]".
GapVec<T: Shown, R: Shown> is Shown {
  fn text(self) -> Text {
    cells = List.filled_by(@size, position => match @at(position) {
      :present(value) => "{value}"
      :absent(reason) => "<{reason}>"
    })

    "[{cells.join(", ")}]"
  }
}

// The vector as a plain list, which is what the claims are written in terms of.
pub spec fn GapVec.contents(self) -> [Slot<T, R>] {
  opaque

  claim result.size == @size

  range_list(0, @size).map(position => @unpacked(position))
}

spec fn GapVec.unpacked(self, position: Int) -> Slot<T, R> {
  require 0 <= position < @size

  bitmap.rank_is_an_index(@presence, position)
  rank = @presence.rank(position)
  if @presence.has(position) { :present(@values[rank]) } else { :absent(@reasons[position - rank]) }
}

// The values of the present positions, in order.
pub spec fn GapVec.present_values(self) -> [T] { values_in(@contents()) }

// The reasons of the absent positions, in order.
pub spec fn GapVec.absent_reasons(self) -> [R] { reasons_in(@contents()) }

pub spec fn values_in<T: Owned, R: Reason>(slots: [Slot<T, R>]) -> [T] {
  slots.filter_map(slot => if slot is :present(value) { some(value) } else { none })
}

pub spec fn reasons_in<T: Owned, R: Reason>(slots: [Slot<T, R>]) -> [R] {
  slots.filter_map(slot => if slot is :absent(reason) { some(reason) } else { none })
}

// The packed lists hold just what the positions do, in the same order.
pub proof fn packing_keeps_order<T: Owned, R: Reason>(vector: GapVec<T, R>) {
  claim identical(vector.values, vector.present_values())
  claim identical(vector.reasons, vector.absent_reasons())

  packing_keeps_order_before(vector, vector.size)
}

proof fn packing_keeps_order_before<T: Owned, R: Reason>(vector: GapVec<T, R>, end: Int) {
  require 0 <= end <= vector.size
  decreases end

  spec rank = vector.presence.rank(end)
  claim 0 <= rank <= vector.values.size and 0 <= end - rank <= vector.reasons.size
  claim identical(vector.values[..rank], values_in(vector.contents()[..end]))
  claim identical(vector.reasons[..end - rank], reasons_in(vector.contents()[..end]))

  if end > 0 {
    packing_keeps_order_before(vector, end - 1)
    bitmap.rank_steps(vector.presence, end - 1)
    bitmap.rank_is_an_index(vector.presence, end - 1)
    prove identical(vector.contents()[end - 1], vector.unpacked(end - 1))
  }
}
