// Laws about filling, from the side of someone who reads the result.
part of proved

// What filling does to any one position.
pub fn filling_invents_nothing(column: Column, max_gap: Int, position: Int) -> Column {
  require max_gap >= 0, 0 <= position < column.size

  spec before = column.contents()
  spec start = run_start(column, position)
  spec end = run_end(column, position)
  claim result.size == column.size

  // It never hides an absence that wasn't fillable, and never makes up a value or uses a stale one:
  // what it puts in is the latest value, from at most `max_gap` positions earlier.
  claim if result.contents()[position] != before[position] {
    before[position] is :absent(reason)
      and reason.fillable
      and result.contents()[position] is :present(_)
      and any source in 0..position {
        position - source <= max_gap
          and before[source] == result.contents()[position]
          and every between in source + 1..position { before[between] is :absent(_) }
      }
  }

  // It never fills a gap in part: two absences that touch are both filled, or neither is.
  claim if position > 0 and before[position - 1] is :absent(_) and before[position] is :absent(_) {
    (result.contents()[position - 1] is :present(_)) == (result.contents()[position] is :present(_))
  }

  // It never leaves a hole without cause: there was no value to carry, or the gap was too long, or
  // something in it wasn't fillable.
  claim if result.contents()[position] is :absent(_) {
    before[position] is :absent(_)
      and (start == 0
        or end - start > max_gap
        or any at in start..end { before[at] is :absent(reason) and not reason.fillable })
  }

  filled = column.fill_forward(max_gap)
  prove if before[position] is :absent(_) { is_gap(before, start, end) }

  filled
}

// Whatever value a window of a summary has after filling, that window had before.
pub fn no_value_leaves_its_window(
  column: Column,
  max_gap: Int,
  width: Int,
  position: Int,
) -> Column {
  require max_gap >= 0, width >= 1, 0 <= position < column.size

  spec before = column.contents()
  claim result.size == column.size
  claim every window in column.by_window(width).parts {
    if window.label <= position < window.label + width
        and result.contents()[position] is :present(_) {
      window.vector.contents().has(result.contents()[position])
    }
  }

  filled = column.fill_forward(max_gap, width)
  prove if before[position] is :absent(_) {
    is_gap(before, run_start(column, position), run_end(column, position))
  }

  filled
}

// A width only ever holds a fill back, so `filling_invents_nothing` limits what it can put in.
pub fn a_width_only_holds_back(column: Column, max_gap: Int, width: Int, position: Int) -> Column {
  require max_gap >= 0, width >= 1, 0 <= position < column.size

  spec before = column.contents()
  spec start = run_start(column, position)
  spec end = run_end(column, position)
  spec window_start = position / width * width
  claim result.size == column.size

  // It does so just when the gap, or the value before it, reaches outside this position's window.
  spec is_inside = window_start < start and end <= window_start + width
  claim if not is_inside { result.contents()[position] == before[position] }
  claim if column.fill_forward(max_gap) returns without_width {
    if is_inside {
      result.contents()[position] == without_width.contents()[position]
    }
  }

  // No gap is filled in part, even across a window's edge.
  claim if position > 0 and before[position - 1] is :absent(_) and before[position] is :absent(_) {
    (result.contents()[position - 1] is :present(_)) == (result.contents()[position] is :present(_))
  }

  filled = column.fill_forward(max_gap, width)
  prove if before[position] is :absent(_) { is_gap(before, start, end) }

  filled
}

pub proof fn one_window_is_no_width(column: Column, max_gap: gapvec.GapLimit, width: gapvec.Width) {
  require width >= column.size

  claim column.fill_forward(max_gap, width).contents() == column.fill_forward(max_gap).contents()

  prove every position, slot in column.contents() {
    column.fill_forward(max_gap, width).contents()[position]
      == column.fill_forward(max_gap).contents()[position]
  } by {
    prove if slot is :absent(_) {
      is_gap(column.contents(), run_start(column, position), run_end(column, position))
    }
  }
}

// Where the run of absences that ends just before this position starts.
spec fn run_start(column: Column, position: Int) -> Int {
  require 0 <= position <= column.size
  claim 0 <= result <= position and (result == 0 or column.contents()[result - 1] is :present(_))
  claim every at in result..position { column.contents()[at] is :absent(_) }

  if position == 0 or column.contents()[position - 1] is :present(_) {
    position
  } else {
    run_start(column, position - 1)
  }
}

// Where the run of absences that starts at this position ends.
spec fn run_end(column: Column, position: Int) -> Int {
  require 0 <= position <= column.size
  decreases column.size - position
  claim position <= result <= column.size
  claim result == column.size or column.contents()[result] is :present(_)
  claim every at in position..result { column.contents()[at] is :absent(_) }

  if position == column.size or column.contents()[position] is :present(_) {
    position
  } else {
    run_end(column, position + 1)
  }
}
