fn expect_matches(bits: [Bool]) {
  var bitmap = Bitmap.new()
  for bit in bits { bitmap.push(bit) }

  expect bitmap.size == bits.size
  for at, bit in bits { expect bitmap.has(at) == bit }
  for at in 0..=bits.size { expect bitmap.rank(at) == bits[..at].count(bit => bit) }
}

test "a bitmap agrees with a list of Bools" (pattern: List<Bool>, repeats: u8) {
  expect_matches(pattern.repeat(repeats % 20))
}

test "ranks are right at the edges of blocks" {
  size = each(0, 1, 63, 64, 65, 127, 128, 129)
  period = each(1, 2, 63, 64, 1000)
  expect_matches(List.filled_by(size, at => at % period == 0))
}
