// What the worked examples share: columns that are written out in words, and their reasons.
import gapvec { Enough, GapVec, Reason, Slot }

// Thin is the usual "too few", ranked above the fillable reason as README.md advises. Faint is one
// that's ranked below it.
pub table Cause | level: Int {
  faint         | 0
  missed        | 1
  skipped       | 1
  refused       | 2
  thin          | 2
  broken        | 3
}

pub Cause is Reason {
  fn priority(self) -> Int { @level }
  fn is_fillable(self) -> Bool { self == :missed }
}

// Reads words such as "1 missed 3". One that names a cause is an absence.
pub fn words(text: Str) -> GapVec<Text, Cause> {
  GapVec.of(text.words().map(word => {
    if Cause.from_name(word) is some(cause) {
      Slot<Text, Cause>.absent(cause)
    } else {
      :present(word)
    }
  }))
}

pub fn ints(text: Str) -> GapVec<Int, Cause> {
  words(text).map(word => word.to_int() else panic("{word} isn't a number"))
}

pub fn floats(text: Str) -> GapVec<F64, Cause> { ints(text).map(number => F64(number)) }

pub fn needing(count: Int = 0, percent: Int = 0) -> Enough<Cause> {
  Enough { least_count: count, least_percent: percent, too_few: :thin }
}
