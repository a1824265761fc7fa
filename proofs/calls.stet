// Proves what the user's function is called with. A claim can't name the calls of a parameter, so
// each law here passes a function that records them, and that fails on any one call, or on none.
part of proved

data Stopped {}

pub data CallLog { seen: List<Int>, has_failed: Bool }

// There was one call for each value, in order, up to the one that failed, and that failure reached
// the caller.
pub spec fn CallLog.shows(self, values: [Int], failing_call: Int) -> Bool {
  if 0 <= failing_call < values.size {
    @has_failed and @seen == values[..failing_call + 1]
  } else {
    not @has_failed and @seen == values
  }
}

fn record(edit seen: List<Int>, value: Int, failing_call: Size) -> Int fails Stopped {
  seen.push(value)
  if seen.size == failing_call + 1 { fail Stopped {} }
  value
}

pub fn calls_of_map(column: Column, failing_call: Size) -> CallLog {
  claim result.shows(column.present_values(), failing_call)

  proof gapvec.packing_keeps_order(column)
  var seen = List<Int>()
  _ = column.map(value => record(edit seen, value, failing_call)) catch Stopped {} {
    return CallLog { seen, has_failed: true }
  }

  CallLog { seen, has_failed: false }
}

pub fn calls_of_and_then(column: Column, failing_call: Size) -> CallLog {
  claim result.shows(column.present_values(), failing_call)

  var seen = List<Int>()
  _ = column.and_then<Int>(value => {
    invariant seen.size <= failing_call

    :present(record(edit seen, value, failing_call))
  }) catch Stopped {} {
    return CallLog { seen, has_failed: true }
  }

  CallLog { seen, has_failed: false }
}

pub fn calls_of_zip_with(left: Column, right: Column, failing_call: Size) -> CallLog {
  require left.size == right.size

  claim result.shows(present_in_both(left, right), failing_call)

  var seen = List<Int>()
  _ = left.zip_with(right, (value, _) => {
    invariant seen.size <= failing_call

    record(edit seen, value, failing_call)
  }) catch _ {
    return CallLog { seen, has_failed: true }
  }

  CallLog { seen, has_failed: false }
}

spec fn present_in_both(left: Column, right: Column) -> [Int] {
  require left.size == right.size

  range_list(0, left.size).filter_map(position => {
    if left.contents()[position] is :present(value) and right.contents()[position] is :present(_) {
      some(value)
    } else {
      none
    }
  })
}

pub fn calls_of_sum(column: Column, failing_call: Size) -> CallLog {
  claim result.shows(column.present_values(), failing_call)

  var seen = List<Int>()
  _ = column.sum(value => record(edit seen, value, failing_call)) catch Stopped {} {
    return CallLog { seen, has_failed: true }
  }

  CallLog { seen, has_failed: false }
}

pub fn calls_of_fold(column: Column, failing_call: Size) -> CallLog {
  claim result.shows(column.present_values(), failing_call)

  proof gapvec.packing_keeps_order(column)
  var seen = List<Int>()
  _ = column.fold(0, (_, value) => record(edit seen, value, failing_call)) catch Stopped {} {
    return CallLog { seen, has_failed: true }
  }

  CallLog { seen, has_failed: false }
}

// Each step gets the answer of the one before it, and the last one's is returned.
pub fn fold_collects(column: Column, start: [Int]) -> List<Int> {
  claim result == start + column.present_values()

  proof gapvec.packing_keeps_order(column)
  var seen = List<Int>()
  column.fold(copy start, (so_far, value) => {
    // `seen` gives the proof a name for the values so far.
    prove so_far == start + seen
    seen.push(value)
    so_far + [value]
  }).answer
}

pub fn calls_of_fold_of_parts(
  split: Split<Int, Int, AnyReason>,
  enough: Enough<AnyReason>,
  failing_call: Size,
) -> CallLog {
  claim result.shows(answered_values(split, enough), failing_call)

  var seen = List<Int>()
  _ = split.fold(enough, 0, (_, value) => {
    invariant seen.size <= failing_call

    record(edit seen, value, failing_call)
  }) catch Stopped {} {
    return CallLog { seen, has_failed: true }
  }

  CallLog { seen, has_failed: false }
}

pub fn calls_of_sum_of_parts(
  split: Split<Int, Int, AnyReason>,
  enough: Enough<AnyReason>,
  failing_call: Size,
) -> CallLog {
  claim result.shows(answered_values(split, enough), failing_call)

  var seen = List<Int>()
  _ = split.sum(enough, value => {
    invariant seen.size <= failing_call

    record(edit seen, value, failing_call)
  }) catch Stopped {} {
    return CallLog { seen, has_failed: true }
  }

  CallLog { seen, has_failed: false }
}

// The values of the parts that have enough of them, part after part.
spec fn answered_values(split: Split<Int, Int, AnyReason>, enough: Enough<AnyReason>) -> [Int] {
  split.parts.flat_map(part => {
    count = part.vector.values.size
    if count > 0
        and count >= enough.least_count
        and 100 * count >= enough.least_percent * (split.width else part.vector.size) {
      part.vector.values
    } else {
      []
    }
  })
}
