// This file is only here for its proofs, and the package's users can't import it. A generic
// function's claims are proved for the types and closures that it's given, so it's given some here.
import ./gapvec { GapVec, Reason, surviving_reason }

// A reason that can have any priority, and may be fillable or not.
pub data AnyReason { id: Int, level: Int, fillable: Bool }

pub AnyReason is Reason {
  fn priority(self) -> Int { @level }
  fn is_fillable(self) -> Bool { @fillable }
}

pub type Column = GapVec<Int, AnyReason>

pub fn halves(column: Column) -> Column { column.map(value => value / 2) }

pub fn comparisons(left: Column, right: Column) -> GapVec<Bool, AnyReason> {
  left.zip_with(right, (a, b) => a < b)
}

// Neither the order nor the grouping of a calculation can hide its most important absence.
pub proof fn no_order_hides_a_reason(a: AnyReason, b: AnyReason, c: AnyReason) {
  claim surviving_reason(a, b).level == max(a.level, b.level)
  claim if a.level != b.level { surviving_reason(a, b) == surviving_reason(b, a) }
  claim surviving_reason(surviving_reason(a, b), c) == surviving_reason(a, surviving_reason(b, c))
}
