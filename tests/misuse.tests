// What README.md says is checked at run time. A wrong answer here would be worse than the panic.
import gapvec { Enough, GapVec, first_present }
import sim
import tasks
import ./helpers { Column, Tenths, Why }

// The bitmap has room for positions past the end, so only the check keeps them from being read.
test "reading or replacing a position that's out of range panics" {
  sim.allow_panics(2)
  position = each(-1, 2, 63, 64)
  column = Column.of([:present(1), :absent(:broken)])
  expect tasks.isolated(() => column.at(position) is :present(_)) fails tasks.StopReport { .. }
  expect tasks.isolated(() => {
    var changed = column
    changed.set(position, :present(2))
    changed
  }) fails tasks.StopReport { .. }
}

// Some libraries take -1 for no limit, so filling nothing would be a silent surprise.
test "a negative limit on filling panics" {
  sim.allow_panics(1)
  limit = each(-1, Int.min_value())
  column = Column.of([:present(1), :absent(:skipped)])
  expect tasks.isolated(() => column.fill_forward(limit)) fails tasks.StopReport { .. }
}

test "filling by window panics on a width below 1 or a negative limit, even on an empty column" {
  sim.allow_panics(1)
  column = each(Column.new(), Column.of([:present(1), :absent(:skipped)]))
  (limit, width) = each((1, 0), (1, -1), (-1, 2))
  expect tasks.isolated(() => column.fill_forward(limit, width)) fails tasks.StopReport { .. }
}

test "a width below 1, a negative count or a percent outside 0 to 100 panics" {
  sim.allow_panics(1)
  column = each(Column.new(), Column.of_values([5, 6]))
  (width, least_count, least_percent) =
    each((0, 0, 0), (-1, 0, 0), (1, -1, 0), (1, 0, -1), (1, 0, 101))
  expect tasks.isolated(() => {
    column.by_window(width).sum(Enough { least_count, least_percent, too_few: :skipped }, Int)
  }) fails tasks.StopReport { .. }
}

test "a sum that overflows panics, and doesn't wrap" {
  sim.allow_panics(2)
  column = GapVec<Int, Why>.of_values(each([Int.max_value(), 1], [Int.min_value(), -1]))
  expect tasks.isolated(() => column.sum(Int)) fails tasks.StopReport { .. }
  expect tasks.isolated(
    () => column.by_window(2).sum(Enough { too_few: :skipped }, Int)
  ) fails tasks.StopReport { .. }
}

test "a total in the user's own narrow type isn't widened, so it can overflow" {
  sim.allow_panics(2)
  column = GapVec<Tenths, Why>.of_values(List.filled(154, Tenths(213)))
  expect tasks.isolated(() => column.sum(reading => reading)) fails tasks.StopReport { .. }
  expect tasks.isolated(
    () => column.by_window(154).sum(Enough { too_few: :skipped }, reading => reading)
  ) fails tasks.StopReport { .. }
}

fn refusal(columns: [Column]) -> Text {
  _ = first_present(columns) catch e { return "{e}" }
  "accepted"
}

test "a refusal says what was expected" {
  expect refusal([]) == "expected at least one vector"
  expect refusal([Column.of_values([1]), Column.new()])
    == "expected a vector of size 1, but found one of size 0"
}
