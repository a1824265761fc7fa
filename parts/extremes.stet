// Finds the min or the max among values that may hold a NaN, and so don't all compare.
part of gapvec

// Returns a value that none beats, and one that holds a NaN if there's such a one. `listed` is a
// List's answer, which is right if no value holds a NaN, and otherwise is one that does.
fn extreme<T: Ordered + Copy>(values: [T], listed: T, beats: fn(T, T) -> Bool) -> T {
  claim identical(result, listed) or any value in values { identical(value, result) }

  if not holds_nan(listed) { return listed }
  leader = unbeaten_from(listed, values, beats)
  if holds_nan(leader) { return leader }

  // Values without a NaN all compare. So if the leader doesn't beat a value, nor do the others.
  rival =
    values.first_where(value => holds_nan(value) and not beats(leader, value)) else return leader
  unbeaten_from(rival, values, beats)
}

// Returns a value that none beats, which is `start` or beats it.
fn unbeaten_from<T: Ordered + Copy>(start: T, values: [T], beats: fn(T, T) -> Bool) -> T {
  claim identical(result, start)
    or (beats(result, start) and any value in values { identical(value, result) })
  claim every value in values { not beats(value, result) }

  var leader = start
  for value in values {
    if beats(value, leader) { leader = value }
  }

  leader
}

fn holds_nan<T: Equal>(value: T) -> Bool { value != value }
