// Laws about filling with a width, from the side of someone who reads the result.
part of proved

// Whatever value a window of a summary has after filling, that window had before.
pub fn no_value_leaves_its_window(
  column: Column,
  max_gap: Int,
  width: Int,
  position: Int,
) -> Column {
  require max_gap >= 0, width >= 1, 0 <= position < column.size

  spec before = column.contents()
  claim result.size == column.size
  claim every window in column.by_window(width).parts {
    if window.label <= position < window.label + width
        and result.contents()[position] is :present(_) {
      window.vector.contents().has(result.contents()[position])
    }
  }

  filled = column.fill_forward(max_gap, width)
  prove if before[position] is :absent(_) {
    is_gap(before, run_start(column, position), run_end(column, position))
  }

  filled
}

// A width only ever holds a fill back, so `filling_invents_nothing` limits what it can put in.
pub fn a_width_only_holds_back(column: Column, max_gap: Int, width: Int, position: Int) -> Column {
  require max_gap >= 0, width >= 1, 0 <= position < column.size

  spec before = column.contents()
  spec start = run_start(column, position)
  spec end = run_end(column, position)
  spec window_start = position / width * width
  claim result.size == column.size

  // It does so just when the gap, or the value before it, reaches outside this position's window.
  spec is_inside = window_start < start and end <= window_start + width
  claim if not is_inside { result.contents()[position] == before[position] }
  claim if column.fill_forward(max_gap) returns without_width {
    if is_inside {
      result.contents()[position] == without_width.contents()[position]
    }
  }

  // No gap is filled in part, even across a window's edge.
  claim if position > 0 and before[position - 1] is :absent(_) and before[position] is :absent(_) {
    (result.contents()[position - 1] is :present(_)) == (result.contents()[position] is :present(_))
  }

  filled = column.fill_forward(max_gap, width)
  prove if before[position] is :absent(_) { is_gap(before, start, end) }

  filled
}

pub proof fn one_window_is_no_width(column: Column, max_gap: gapvec.GapLimit, width: gapvec.Width) {
  require width >= column.size

  claim column.fill_forward(max_gap, width).contents() == column.fill_forward(max_gap).contents()

  prove every position, slot in column.contents() {
    column.fill_forward(max_gap, width).contents()[position]
      == column.fill_forward(max_gap).contents()[position]
  } by {
    prove if slot is :absent(_) {
      is_gap(column.contents(), run_start(column, position), run_end(column, position))
    }
  }
}
