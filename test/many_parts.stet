// Summarizes five million positions in few parts and in very many, where work that grew with the
// size times the number of parts wouldn't finish.
part of long_columns

const group_count = 1_000_000

fn check_groups(numbers: Column) {
  keys = numbers.map(number => number % group_count)
  sums = timed("a million groups", () => numbers.by_group(keys).sum(needing(0), Int))
  check("the labels", sums.parts.map(part => part.label) == List.filled_by(group_count, key => key))
  check("the sums", sums.answers.values == List.filled_by(group_count, key => 5 * key + 10_000_000))
}

fn check_windows(numbers: Column) {
  means = timed("windows of 60", () => numbers.by_window(60).mean(needing(75)))
  check("the number of windows", means.answers.size == 83_334)
  check("the means", means.answers.values == List.filled_by(83_333, at => F64(60 * at) + 29.5))
  check("the short window", means.answers.at(83_333) is :absent(:thin))
}

fn check_single_positions(numbers: Column) {
  least = timed("windows of 1", () => numbers.by_window(1).min(needing(100)).answers)
  check("windows of 1", least == numbers)

  greatest = timed("groups of 1", () => numbers.by_group(numbers).max(needing(100)).answers)
  check("groups of 1", greatest == numbers)
}

fn check_distinct_reasons(numbers: Column) {
  errors = numbers.and_then<Int>(number => :absent(:error(number)))
  whole = timed("all reasons differ", () => errors.by_window(size).max(needing(0)))
  check(
    "the absences",
    whole.parts[0].left_out.size == size and whole.answers.reasons == [:error(0)],
  )

  nothing = timed("nothing is placed", () => numbers.by_group(errors).max(needing(0)))
  check("the unplaced", nothing.unplaced.size == size and nothing.parts.is_empty())
}

fn check_many_parts() {
  numbers = Column.of_values(List.filled_by(size, position => position))
  check_groups(numbers)
  check_windows(numbers)
  check_single_positions(numbers)
  check_distinct_reasons(numbers)
}
