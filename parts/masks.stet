// Masks, whose positions are true, false or unknown, and filtering by them.
part of gapvec

// An unknown is an absence, so it has a reason too. Make a mask with `map` or `zip_with`, as in
// `ages.map(age => age >= 18)`.
pub type Mask<R: Reason> = GapVec<Bool, R>

// Returns a mask that's true where there's a value and false elsewhere, with no unknowns.
pub fn GapVec.presence_mask(self) -> Mask<R> {
  claim result.size == @size
  claim every position, slot in @contents() {
    result.contents()[position] == :present(slot is :present(_))
  }

  Mask<R>.of_values(List.filled_by(@size, position => @presence.has(position)))
}

// Returns a mask that's true where a position is absent for this reason and false elsewhere.
pub fn GapVec.reason_mask(self, reason: R) -> Mask<R> {
  claim result.size == @size
  claim every position, slot in @contents() {
    result.contents()[position] == :present(slot is :absent(own) and own == reason)
  }

  Mask<R>.of_values(
    List.filled_by(@size, position => @at(position) is :absent(found) and found == reason)
  )
}

// Swaps true and false. An unknown stays unknown.
pub fn negated<R: Reason>(mask: Mask<R>) -> Mask<R> {
  claim result.size == mask.size
  claim every position, flag in mask.contents() {
    identical(
      result.contents()[position],
      if flag is :present(known) { :present(not known) } else { flag },
    )
  }

  mask.map(flag => not flag)
}

// Three-valued "and". It's false where either mask is, even if the other is unknown.
pub fn both<R: Reason>(left: Mask<R>, right: Mask<R>) -> Mask<R> fails SizeMismatch {
  claim fails == (left.size != right.size)
  claim if succeeds { is_joined(result, left, right, false) }

  join_masks(left, right, false)
}

// Three-valued "or". It's true where either mask is, even if the other is unknown.
pub fn either<R: Reason>(left: Mask<R>, right: Mask<R>) -> Mask<R> fails SizeMismatch {
  claim fails == (left.size != right.size)
  claim if succeeds { is_joined(result, left, right, true) }

  join_masks(left, right, true)
}

// `decisive` is the value that settles the answer whatever the other side holds.
fn join_masks<R: Reason>(left: Mask<R>, right: Mask<R>, decisive: Bool) -> Mask<R>
    fails SizeMismatch {
  claim fails == (left.size != right.size)
  claim if succeeds { is_joined(result, left, right, decisive) }

  check_size(left.size, right.size)
  var out = Mask<R>.new()
  for position in 0..left.size {
    out.push(match (left.copy_at(position), right.copy_at(position)) {
      (:present(a), :present(b)) => :present(if a == decisive { a } else { b })
      (:present(known), :absent(reason)) | (:absent(reason), :present(known)) => {
        if known == decisive { :present(known) } else { :absent(reason) }
      }
      (:absent(a), :absent(b)) => :absent(surviving_reason(a, b))
    })
  }

  out
}

// A position is decisive if either side is, and the opposite only if both sides are. Otherwise it's
// unknown, for a reason that came from one of the sides.
pub spec fn is_joined<R: Reason>(
  joined: Mask<R>,
  left: Mask<R>,
  right: Mask<R>,
  decisive: Bool,
) -> Bool {
  joined.size == left.size == right.size and every position, flag in joined.contents() {
    a = left.contents()[position]
    b = right.contents()[position]
    (flag == :present(decisive)) == (a == :present(decisive) or b == :present(decisive))
      and (flag == :present(not decisive))
        == (a == :present(not decisive) and b == :present(not decisive))
      and if flag is :absent(reason) {
        if a is :absent(first) and b is :absent(second) {
          is_strongest(reason, [first, second])
        } else {
          flag == a or flag == b
        }
      }
  }
}

// What a filter does with a position where its mask is unknown.
pub type IfUnknown =
  | drop  // Leaves it out, as SQL's WHERE does.
  | keep  // Keeps it as it is.
  // Keeps its place, but as an absence with the mask's reason or its own stronger one.
  | mark_absent

// Keeps the positions where the mask is true, whether they're present or absent, and leaves out
// those where it's false.
pub fn GapVec.filter<T: Copy, R>(self, mask: Mask<R>, unknown: IfUnknown) -> GapVec<T, R>
    fails SizeMismatch {
  claim fails == (mask.size != @size)
  claim if succeeds {
    identical(result.contents(), filtered(self, mask, unknown, @size))
  }

  check_size(@size, mask.size)
  var out = GapVec<T, R>.new()
  for position in 0..@size {
    invariant identical(out.contents(), filtered(self, mask, unknown, position))

    match (mask.copy_at(position), unknown) {
      (:present(false), _) | (:absent(_), :drop) => {}
      (:present(true), _) | (:absent(_), :keep) => out.push(@copy_at(position))
      (:absent(doubt), :mark_absent) => {
        out.push(
          :absent(if @at(position) is :absent(own) { surviving_reason(own, doubt) } else { doubt })
        )
      }
    }
  }

  out
}

// What a filter leaves of the first `count` positions.
pub spec fn filtered<T: Owned, R: Reason>(
  vector: GapVec<T, R>,
  mask: Mask<R>,
  unknown: IfUnknown,
  count: Int,
) -> [Slot<T, R>] {
  require 0 <= count <= vector.size, vector.size == mask.size

  if count == 0 { return [] }
  before = filtered(vector, mask, unknown, count - 1)
  slot = vector.contents()[count - 1]
  match mask.contents()[count - 1] {
    :present(is_wanted) => if is_wanted { before + [slot] } else { before }
    :absent(doubt) => match unknown {
      :drop => before
      :keep => before + [slot]
      :mark_absent => if slot is :absent(own) and is_strongest(own, [own, doubt]) {
        before + [slot]
      } else {
        before + [Slot<T, R>.absent(doubt)]
      }
    }
  }
}
