// Splits a column into parts, for the reductions in summary.stet.
part of gapvec

// How many positions a full window has.
pub type Width = Int where it >= 1

// One group or window, with a copy of its positions in order.
pub data Part<Label: Owned, T: Owned, R: Reason> { label: Label, vector: GapVec<T, R> }

// A column that has been split. Any number of summaries can be made from it.
pub type Split<Label: Owned + Copy, T: Owned, R: Reason> {
  pub readonly parts: List<Part<Label, T, R>>,
  pub readonly width: Width,
}

// Splits the column into consecutive runs of `width` positions, of which the last may be shorter.
// Each is labeled by its first position.
pub fn GapVec.by_window<T: Copy, R>(self, width: Width) -> Split<Int, T, R> {
  parts = List.filled_by(@size.ceil_div(width), index => @window_from(index * width, width))
  Split { parts, width }
}

fn GapVec.window_from<T: Copy, R>(self, start: Int, width: Width) -> Part<Int, T, R> {
  require 0 <= start <= @size

  var vector = GapVec<T, R>.new()
  for position in start..start + min(width, @size - start) { vector.push(@copy_at(position)) }
  Part { label: start, vector }
}
