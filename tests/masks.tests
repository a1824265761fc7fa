import gapvec { IfUnknown, Mask, SizeMismatch, Slot, both, either, negated }
import ./helpers { Cell, Column, Length, Why, cells, stretched, strongest }

type Flag = Slot<Bool, Why>

fn flags(pattern: [Flag], size: Length) -> List<Flag> { stretched(pattern, size, :present(true)) }

// With false < unknown < true, "and" is the lesser of its sides and "or" is the greater.
fn truth(flag: Flag) -> Int {
  match flag {
    :present(false) => 0
    :absent(_) => 1
    :present(true) => 2
  }
}

fn flag_of(level: Int, sides: [Flag]) -> Flag {
  if level == 1 { :absent(strongest(sides)) } else { :present(level == 2) }
}

test "masks follow three-valued logic" (a: List<Flag>, b: List<Flag>, size: Length) {
  (xs, ys) = (flags(a, size), flags(b, size))
  (left, right) = (Mask<Why>.of(xs), Mask<Why>.of(ys))
  sides = List.filled_by(size, at => [xs[at], ys[at]])

  expect both(left, right).slots() == sides.map(s => flag_of(min(truth(s[0]), truth(s[1])), s))
  expect either(left, right).slots() == sides.map(s => flag_of(max(truth(s[0]), truth(s[1])), s))
  expect negated(left).slots() == xs.map(flag => flag_of(2 - truth(flag), [flag]))
}

test "an unknown stays unknown beside its own negation" {
  mask = Mask<Why>.of([:present(true), :present(false), :absent(:refused)])
  expect "{either(mask, negated(mask))}" == "[true, true, <refused>]"
  expect "{both(mask, negated(mask))}" == "[false, false, <refused>]"
}

test "masks can be made from presence and from a reason" {
  column = Column.of([:present(1), :absent(:refused), :absent(:dropped)])
  expect "{column.presence_mask()}" == "[true, false, false]"
  expect "{column.reason_mask(:refused)}" == "[false, true, false]"
}

test "a reason's mask tells payloads apart" {
  column = Column.of([:absent(:error(4)), :absent(:error(5)), :present(4), :absent(:error(4))])
  expect "{column.reason_mask(:error(4))}" == "[true, false, false, true]"
  expect "{column.reason_mask(:error(5))}" == "[false, true, false, false]"
}

test "masks of presence and of a reason agree with a plain list" (
  pattern: List<Cell>,
  size: Length,
  reason: Why,
) {
  slots = cells(pattern, size)
  column = Column.of(slots)
  expect column.presence_mask().slots() == slots.map(slot => Flag.present(slot is :present(_)))
  expect column.reason_mask(reason).slots()
    == slots.map(slot => { Flag.present(slot == :absent(reason)) })
}

test "the caller chooses what a filter does with unknowns" {
  column = Column.of([:present(1), :present(2), :present(3), :absent(:broken), :absent(:skipped)])
  mask = Mask<Why>.of_optionals([true, false, none, none, none], :refused)
  expect "{column.filter(mask, :drop)}" == "[1]"
  expect "{column.filter(mask, :keep)}" == "[1, 3, <broken>, <skipped>]"
  expect "{column.filter(mask, :mark_absent)}" == "[1, <refused>, <broken>, <refused>]"
}

test "a filter agrees with a plain list" (
  pattern: List<Cell>,
  choices: List<Flag>,
  size: Length,
  unknown: IfUnknown,
) {
  slots = cells(pattern, size)
  mask = flags(choices, size)
  var expected = List<Cell>()
  for at, flag in mask {
    if flag is :absent(doubt) {
      if unknown == :keep { expected.push(slots[at]) }
      if unknown == :mark_absent {
        expected.push(:absent(strongest([slots[at], :absent(doubt)])))
      }
    } else if flag == :present(true) {
      expected.push(slots[at])
    }
  }

  expect Column.of(slots).filter(Mask<Why>.of(mask), unknown).slots() == expected
}

test "a mask of another size is refused" {
  one = Mask<Why>.of_values([true])
  two = Mask<Why>.of_values([true, false])
  expect both(one, two) fails SizeMismatch { expected: 1, found: 2 }
  expect either(two, one) fails SizeMismatch { expected: 2, found: 1 }
  expect Column.new().filter(one, :drop) fails SizeMismatch { expected: 0, found: 1 }
}
