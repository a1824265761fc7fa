// What the tests share: reasons and other types, a way to get vectors that span several blocks, and
// models.
import big { Integer }
import gapvec { GapVec, Reason, Slot }

// Few codes, so that drawn reasons often share one.
pub type Code = Int where 4 <= it <= 5

// There's a tie in priority, and being fillable doesn't follow from priority. Two errors differ in
// nothing but their payloads.
pub type Why = skipped | refused | dropped | error(Code) | broken

pub Why is Reason {
  fn priority(self) -> Int {
    match self {
      :skipped => -1
      :refused | :dropped => 2
      :error(_) => 3
      :broken => 7
    }
  }

  fn is_fillable(self) -> Bool { self is :skipped | :dropped }
}

pub type Cell = Slot<u8, Why>
pub type Column = GapVec<u8, Why>

// Types that a user might declare for their values, and a failure of their own function.
pub type Usd = Decimal(2)
pub type Tenths = distinct i16
pub data Stopped {}

// Rounding piles up over many like values, so a column of floats is drawn as long runs of them.
pub type Repeats = Int where 0 <= it <= 2000
pub data Run<T> { value: T, repeats: Repeats }

// Sizes that reach into the bitmap's fourth block.
pub type Length = Int where 0 <= it <= 200

// Repeats a pattern to the given size, since generated lists are usually short.
pub fn stretched<T: Copy>(pattern: [T], size: Length, filler: T) -> List<T> {
  List.filled_by(size, at => if pattern.is_empty() { filler } else { pattern[at % pattern.size] })
}

pub fn cells(pattern: [Cell], size: Length) -> List<Cell> {
  stretched(pattern, size, :absent(:skipped))
}

pub fn values_of(slots: [Cell]) -> List<u8> {
  slots.filter_map(slot => if slot is :present(value) { value } else { none })
}

pub fn reasons_of(slots: [Cell]) -> List<Why> {
  slots.filter_map(slot => if slot is :absent(reason) { reason } else { none })
}

// Checks that just these reasons are listed, in order of first occurrence, each with its count.
pub fn expect_listed(counts: Map<Why, Int>, reasons: [Why]) {
  expect counts.keys() == Set.of(reasons).keys()
  for reason, count in counts { expect count == reasons.count(each => each == reason) }
}

// The model of absences meeting: the first of the reasons that have the highest priority.
pub fn strongest<T>(slots: [Slot<T, Why>]) -> Why {
  reasons = slots.filter_map(slot => if slot is :absent(reason) { reason } else { none })
  reasons.sorted_by(reason => -reason.priority())[0]
}

// Every F64 is a whole number of the smallest one, so a model can work without rounding. An
// infinity counts as the step after the largest F64.
pub fn exact(number: F64) -> Integer {
  exponent = Int((number.bits() >> 52) & 0x7ff)
  fraction = Int(number.bits() & ((1 << 52) - 1))
  digits = if exponent == 0 { fraction } else { fraction + (1 << 52) }
  Integer.from_int(if number < 0.0 { -digits } else { digits }).shl(max(exponent - 1, 0))
}
