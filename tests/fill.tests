import gapvec { Enough, GapVec }
import ./helpers { Cell, Column, Length, Why, cells }

// A digit is a value, "." is a fillable absence and "x" is one that isn't.
fn drawn(picture: Str) -> Column {
  Column.of(picture.bytes.map(byte => match byte {
    '.' => Cell.absent(:skipped)
    'x' => Cell.absent(:broken)
    else => Cell.present(byte - '0')
  }))
}

test "a gap is filled only if all of it fits" {
  expect drawn("1.2..3...4").fill_forward(2) == drawn("112223...4")
  expect drawn("1.2").fill_forward(0) == drawn("1.2")
  expect drawn("1...2").fill_forward(1 << 56) == drawn("11112")
}

fn filled_up_to(picture: Str, limit: Int) -> Column { drawn(picture).fill_forward(limit) }

test "the largest Int serves as no limit" {
  expect filled_up_to("1...2", Int.max_value()) == drawn("11112")
}

test "one reason that isn't fillable keeps its whole gap open" {
  expect drawn("1x..2.x.3..x4...").fill_forward(9) == drawn("1x..2.x.3..x4444")
}

test "a gap at the start has nothing to carry, and one at the end is like any other" {
  expect drawn("..1..").fill_forward(2) == drawn("..111")
  expect drawn("1...").fill_forward(2) == drawn("1...")
  expect drawn("..").fill_forward(2) == drawn("..")
  expect drawn("").fill_forward(2) == drawn("")
}

test "a gap that spans blocks is measured as one" {
  column = drawn("7" + ".".repeat(150) + "8")
  expect column.fill_forward(149) == column
  expect column.fill_forward(150) == drawn("7".repeat(151) + "8")
}

test "values that own memory are carried too" {
  states = GapVec<Text, Why>.of_optionals(["open", none, "shut"], :dropped)
  expect states.fill_forward(1).values == ["open", "open", "shut"]
}

// The model looks outward from each position by itself.
fn filled_at(slots: [Cell], at: Int, max_gap: Int) -> Cell {
  if slots[at] is :present(_) { return slots[at] }
  source = slots[..at].find_last_where(slot => slot is :present(_)) else return slots[at]
  end = at + (slots[at..].find_where(slot => slot is :present(_)) else (slots.size - at))
  gap = slots[source + 1..end]
  may_fill = gap.size <= max_gap and gap.all(slot => slot is :absent(:skipped | :dropped))
  if may_fill { slots[source] } else { slots[at] }
}

test "filling agrees with the model, and a second fill changes nothing" (
  pattern: List<Cell>,
  size: Length,
  max_gap: u8,
) {
  slots = cells(pattern, size)
  filled = Column.of(slots).fill_forward(max_gap)
  expect filled.slots() == List.filled_by(size, at => filled_at(slots, at, max_gap))
  expect filled.fill_forward(max_gap) == filled
}

test "a day's first reading isn't filled from the day before" {
  column = Column.of_optionals([18, 20, 31, none, 12, 13], :skipped)
  days = column.fill_forward(1, width: 3)
  expect days == column
  expect days.by_window(3).max(Enough { too_few: :skipped }).answers == Column.of_values([31, 13])
  expect column.fill_forward(1, width: 2) == Column.of_values([18, 20, 31, 31, 12, 13])
}

test "each window is filled with the limit, right up to its last position" {
  column = drawn("1.3.5..8")
  expect column.fill_forward(2, width: 4) == drawn("11335558")
  expect column.fill_forward(1, width: 4) == drawn("11335..8")
  expect column.fill_forward(0, width: 4) == drawn("1.3.5..8")
}

test "with no limit, a window's start and a gap that isn't fillable still stay" {
  expect drawn("1.x4..7.").fill_forward(Int.max_value(), width: 4) == drawn("1.x4..77")
}

test "text is filled window by window too" {
  states = GapVec<Text, Why>.of_optionals(["open", none, "shut", "ajar", none], :skipped)
  expect states.fill_forward(1, width: 3)
    == GapVec.of_values(["open", "open", "shut", "ajar", "ajar"])
}

test "any width from 1 to the largest Int will do" {
  (width, expected) = each((1, ".5.6."), (2, ".5.6."), (5, ".5566"), (Int.max_value(), ".5566"))
  expect drawn(".5.6.").fill_forward(1, width) == drawn(expected)
  expect drawn("").fill_forward(1, width) == drawn("")
}

// Only the first window's share of it could be filled, and no gap is filled in part.
test "a gap that runs on into the next window is left whole" {
  column = drawn(each("12..56", "12.x56", "12....", "1.......9"))
  expect column.fill_forward(each(1, 2, Int.max_value()), width: 3) == column
}

// Small, so that drawn gaps often touch or cross a window's edge.
type SmallWidth = Int where 1 <= it <= 9

// The model cuts the column up, fills each window by itself, and joins them again. But it leaves
// the absences at a window's end if the next window starts with more of the same gap.
fn filled_by_window(slots: [Cell], max_gap: Int, width: Int) -> List<Cell> {
  var joined = List<Cell>()
  for window in slots.chunks(width) {
    runs_on = slots.get(joined.size + window.size) is some(:absent(_))
    for at, slot in window {
      is_cut_off = runs_on and window[at..].all(later => later is :absent(_))
      joined.push(if is_cut_off { slot } else { filled_at(window, at, max_gap) })
    }
  }

  joined
}

test "filling by window agrees with the model" (
  pattern: List<Cell>,
  size: Length,
  max_gap: u8,
  small_width: SmallWidth,
) {
  slots = cells(pattern, size)
  column = Column.of(slots)
  for width in [Int(small_width), 64, 100] {
    expect column.fill_forward(max_gap, width).slots() == filled_by_window(slots, max_gap, width)
  }

  expect column.fill_forward(max_gap, width: max(size, 1)) == column.fill_forward(max_gap)
}

test "filling by window agrees with the model on every column of seven positions" {
  for shape in 0..3.pow(7) {
    slots = List.filled_by(7, at => match shape / 3.pow(at) % 3 {
      0 => Cell.present(u8(at))
      1 => Cell.absent(:skipped)
      else => Cell.absent(:broken)
    })

    column = Column.of(slots)
    for width in 1..=8 {
      for max_gap in [0, 1, 2, 6] {
        expect column.fill_forward(max_gap, width).slots()
          == filled_by_window(slots, max_gap, width)
      }
    }
  }
}
