// Works out a mean that's right to its last place, however many values there are.
part of gapvec

fn mean_of<T: Number>(values: [T]) -> F64? {
  if values.is_empty() { return none }
  mean = scaled_mean(values, 1.0)
  if mean.is_finite() { return mean }

  // The total of huge floats can overflow where their mean doesn't. A list has at most 2^56 values,
  // so dividing each by 2^57 keeps their total within half of the largest F64. Scaling by a power
  // of two only rounds values that are too small to matter beside such a total.
  scale = F64(1 << 57)
  scaled_mean(values, 1.0 / scale) * scale
}

// Returns the mean of the values, each multiplied by `factor`.
fn scaled_mean<T: Number>(values: [T], factor: F64) -> F64 {
  var total = ExactSum.new()
  for value in values { total.add(F64(value) * factor) }

  count = F64(values.size)
  estimate = total.value() / count
  if not estimate.is_finite() { return estimate }

  // The estimate was rounded twice, which can put it outside the values' range. So correct it by
  // the part of the total that it leaves over.
  total.add_product(-estimate, count)
  estimate + total.value() / count
}
