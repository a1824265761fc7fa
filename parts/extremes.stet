// Finds the min or the max among values that may hold a NaN, and so don't all compare.
part of gapvec

// Returns a value that none goes beyond, and one that holds a NaN if there's such a one. `listed`
// is a List's answer, which is right if no value holds a NaN, and otherwise is one that does.
fn extreme<T: Ordered + Copy>(values: [T], listed: T, is_beyond: fn(T, T) -> Bool) -> T {
  claim identical(result, listed) or any value in values { identical(value, result) }

  if not holds_nan(listed) { return listed }
  leader = furthest_from(listed, values, is_beyond)
  if holds_nan(leader) { return leader }

  // Values without a NaN all compare. So if the leader isn't beyond a value, nor are the others.
  rival = values.first_where(value => holds_nan(value) and not is_beyond(leader, value))
    else return leader

  // This pass always returns `rival`, so no test needs it: the rival matches the leader up to its
  // first NaN, and a value beyond it would be beyond the leader too. It's here to spare the prover
  // that argument. Without it, a user's proof about the max of lists of floats takes `--thorough`.
  furthest_from(rival, values, is_beyond)
}

// Returns a value that none goes beyond, which is `start` or is beyond it.
fn furthest_from<T: Ordered + Copy>(start: T, values: [T], is_beyond: fn(T, T) -> Bool) -> T {
  claim identical(result, start)
    or (is_beyond(result, start) and any value in values { identical(value, result) })
  claim every value in values { not is_beyond(value, result) }

  var leader = start
  for value in values {
    if is_beyond(value, leader) { leader = value }
  }

  leader
}

fn holds_nan<T: Equal>(value: T) -> Bool { value != value }
