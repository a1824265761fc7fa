// Splits a column into parts, for the reductions in summary.stet.
part of gapvec

// How many positions a full window has.
pub type Width = Int where it >= 1

// One group or window, with a copy of its positions in order.
pub data Part<Label: Owned, T: Owned, R: Reason> { label: Label, vector: GapVec<T, R> }

// A column that has been split. Any number of summaries can be made from it.
pub type Split<Label: Owned + Copy, T: Owned, R: Reason> {
  pub readonly parts: List<Part<Label, T, R>>,

  // This is none for groups.
  pub readonly width: Width?,

  // How many positions joined no part for each reason that occurs, in order of first occurrence.
  pub readonly unplaced: Map<R, Int>,
}

// Makes one part for each distinct present key, in order of first occurrence. A position whose key
// is absent is unplaced, under the key's reason or its own if that's at least as strong.
pub fn GapVec.by_group<T: Copy, R, K: Owned + Copy + Key>(
  self,
  keys: GapVec<K, R>,
) -> Split<K, T, R> fails SizeMismatch {
  check_size(@size, keys.size)
  var groups = Map<K, GapVec<T, R>>(), unplaced = List<R>()
  for position in 0..@size {
    match (@at(position), keys.at(position)) {
      (_, :present(key)) =>
        groups.get_or_insert_by(key, () => GapVec.new()).push(@copy_at(position))
      (:present(_), :absent(reason)) => unplaced.push(reason)
      (:absent(own), :absent(reason)) => unplaced.push(surviving_reason(own, reason))
    }
  }

  var parts = List<Part<K, T, R>>()
  for (label, vector) in take groups.into_list() { parts.push(Part { label, vector }) }
  Split { parts, width: none, unplaced: count_reasons(unplaced) }
}

// Splits the column into consecutive runs of `width` positions, of which the last may be shorter.
// Each is labeled by its first position.
pub fn GapVec.by_window<T: Copy, R>(self, width: Width) -> Split<Int, T, R> {
  parts = List.filled_by(@size.ceil_div(width), index => @window_from(index * width, width))
  Split { parts, width, unplaced: Map() }
}

fn GapVec.window_from<T: Copy, R>(self, start: Int, width: Width) -> Part<Int, T, R> {
  require 0 <= start <= @size

  var vector = GapVec<T, R>.new()
  for position in start..start + min(width, @size - start) { vector.push(@copy_at(position)) }
  Part { label: start, vector }
}
