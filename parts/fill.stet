// Carries values forward across short gaps. A gap is a whole run of absent positions.
part of gapvec

// The most positions that a gap may have. For no limit, pass `Int.max_value()`.
pub type GapLimit = Int where it >= 0

// Fills a gap with the value just before it, if the gap has at most `max_gap` positions and every
// reason in it is fillable. Any other gap is left exactly as it was, as is one at the very start.
//
// With a `width`, the whole gap also has to be in that value's window, as `by_window` makes them.
// So a gap that runs on into the next window is left, since it could only be filled in part.
pub fn GapVec.fill_forward<T: Copy, R>(
  self,
  max_gap: GapLimit,
  width: Width = Int.max_value(),
) -> GapVec<T, R> {
  spec before = @contents()

  claim terminates
  claim result.size == @size
  claim every position in 0..@size {
    if before[position] is :present(_) { identical(result.contents()[position], before[position]) }
  }

  claim every start in 0..@size {
    every end in start + 1..=@size {
      if is_gap(before, start, end) {
        follows_fill_rule(before, result.contents(), start, end, max_gap, width)
      }
    }
  }

  var out = GapVec<T, R>.new()
  while out.size < @size {
    decreases @size - out.size
    invariant out.size <= @size
    invariant out.size == 0
      or out.size == @size
      or before[out.size - 1] is :present(_)
      or before[out.size] is :present(_)
    invariant every position in 0..out.size {
      if before[position] is :present(_) { identical(out.contents()[position], before[position]) }
    }

    invariant every from in 0..out.size {
      every to in from + 1..=out.size {
        if is_gap(before, from, to) {
          follows_fill_rule(before, out.contents(), from, to, max_gap, width)
        }
      }
    }

    if @presence.has(out.size) {
      out.push(@copy_at(out.size))
    } else {
      @copy_gap(edit out, max_gap, width)
    }
  }

  out
}

// Adds to `out` the gap that starts where `out` ends, filled if it may be.
fn GapVec.copy_gap<T: Copy, R>(self, edit out: GapVec<T, R>, max_gap: GapLimit, width: Width) {
  proved require out.size < @size and @contents()[out.size] is :absent(_)
  proved require out.size == 0 or @contents()[out.size - 1] is :present(_)

  claim is_gap(@contents(), old out.size, out.size)
  claim follows_fill_rule(@contents(), out.contents(), old out.size, out.size, max_gap, width)
  claim every position in 0..old out.size {
    identical(out.contents()[position], (old out).contents()[position])
  }

  start = out.size
  end = @gap_end(start)
  should_fill = @may_fill(start, end, max_gap, width)
  for position in start..end {
    invariant out.size == position
    invariant every done in start..position {
      identical(out.contents()[done], @contents()[if should_fill { start - 1 } else { done }])
    }

    out.push(@copy_at(if should_fill { start - 1 } else { position }))
  }
}

// Returns the first position from `start` on that's present, or the size if there's none.
fn GapVec.gap_end(self, start: Int) -> Int {
  require 0 <= start <= @size

  claim start <= result <= @size
  claim result == @size or @contents()[result] is :present(_)
  claim every position in start..result { @contents()[position] is :absent(_) }

  for position in start..@size {
    if @at(position) is :present(_) { return position }
  }

  @size
}

fn GapVec.may_fill(self, start: Int, end: Int, max_gap: GapLimit, width: Width) -> Bool {
  require 0 <= start <= end <= @size

  claim result == qualifies(@contents(), start, end, max_gap, width)

  if start == 0 or end - start > max_gap { return false }

  // Testing `end` first spares a fill without a width from dividing.
  if end > width and (start - 1) / width != (end - 1) / width { return false }
  every position in start..end { @at(position) is :absent(reason) and reason.is_fillable() }
}

// The positions from `start` up to `end` are absent, and the run can't be extended either way.
pub spec fn is_gap<T: Owned, R: Reason>(slots: [Slot<T, R>], start: Int, end: Int) -> Bool {
  0 <= start < end <= slots.size
    and (start == 0 or slots[start - 1] is :present(_))
    and (end == slots.size or slots[end] is :present(_))
    and every position in start..end { slots[position] is :absent(_) }
}

pub spec fn all_fillable<T: Owned, R: Reason>(slots: [Slot<T, R>], start: Int, end: Int) -> Bool {
  require 0 <= start <= end <= slots.size

  every position in start..end { slots[position] is :absent(reason) and reason.is_fillable() }
}

pub spec fn in_same_window(first: Int, second: Int, width: Int) -> Bool {
  require width >= 1

  first / width == second / width
}

// The gap has a value before it, fits the limit, ends in that value's window and is all fillable.
pub spec fn qualifies<T: Owned, R: Reason>(
  slots: [Slot<T, R>],
  start: Int,
  end: Int,
  max_gap: Int,
  width: Int,
) -> Bool {
  require 0 <= start <= end <= slots.size, width >= 1

  start > 0
    and end - start <= max_gap
    and in_same_window(start - 1, end - 1, width)
    and all_fillable(slots, start, end)
}

// A gap that qualifies is filled throughout, and one that doesn't is untouched throughout.
pub spec fn follows_fill_rule<T: Owned, R: Reason>(
  before: [Slot<T, R>],
  after: [Slot<T, R>],
  start: Int,
  end: Int,
  max_gap: Int,
  width: Int,
) -> Bool {
  require 0 <= start <= end <= before.size, end <= after.size, width >= 1

  if qualifies(before, start, end, max_gap, width) {
    every position in start..end { identical(after[position], before[start - 1]) }
  } else {
    every position in start..end { identical(after[position], before[position]) }
  }
}
