// Splits a column into parts, for the reductions in summary.stet.
part of gapvec

// How many positions a full window has.
pub type Width = Int where it >= 1

// One group or window, with a copy of its positions in order.
pub data Part<Label: Owned, T: Owned, R: Reason> { label: Label, vector: GapVec<T, R> }

// A column that has been split. Any number of summaries can be made from it.
pub type Split<Label: Owned + Copy, T: Owned, R: Reason> {
  pub readonly parts: List<Part<Label, T, R>>,

  // This is none for groups.
  pub readonly width: Width?,

  // How many positions joined no part for each reason that occurs, in order of first occurrence.
  pub readonly unplaced: Map<R, Int>,
}
  claim every part in @parts { part.vector.size > 0 }

// Makes one part for each distinct present key, in order of first occurrence. A position whose key
// is absent is unplaced, under the key's reason or its own if that's at least as strong.
pub fn GapVec.by_group<T: Copy, R, K: Owned + Copy + Key>(
  self,
  keys: GapVec<K, R>,
) -> Split<K, T, R> fails SizeMismatch {
  claim fails == (keys.size != @size)
  claim if succeeds { is_grouped(result, self, keys) }
  claim if succeeds { result.position_count() == @size }

  check_size(@size, keys.size)
  var groups = Map<K, GapVec<T, R>>(), unplaced = List<R>()
  for position in 0..@size {
    invariant identical(groups.keys(), first_occurrences(values_in(keys.contents()[..position])))
    invariant every key: K {
      identical(
        if groups.get(key) is some(group) { group.contents() } else { [] },
        members(self, keys, key, position),
      )
    }

    invariant every _, group in groups { group.size > 0 }
    invariant identical(unplaced, unplaced_reasons(self, keys, position))
    invariant groups.entry_list().sum(entry => entry.value.size) + unplaced.size == position

    match (@at(position), keys.at(position)) {
      (_, :present(key)) =>
        groups.get_or_insert_by(key, () => GapVec.new()).push(@copy_at(position))
      (:present(_), :absent(reason)) => unplaced.push(reason)
      (:absent(own), :absent(reason)) => unplaced.push(surviving_reason(own, reason))
    }
  }

  var parts = List<Part<K, T, R>>()
  spec entries = groups.entry_list()
  spec labels = groups.keys()
  for done, (label, vector) in take groups.into_list() {
    invariant parts.size == done
    invariant every index, part in parts {
      identical(part.label, entries[index].key) and identical(part.vector, entries[index].value)
    }

    invariant parts.sum(part => part.vector.size) == entries[..done].sum(entry => entry.value.size)

    parts.push(Part { label, vector })
  }

  prove identical(parts.map(part => part.label), labels)
  prove identical(keys.contents()[..@size], keys.contents())
  Split { parts, width: none, unplaced: count_reasons(unplaced) }
}

// Splits the column into consecutive runs of `width` positions, of which the last may be shorter.
// Each is labeled by its first position.
pub fn GapVec.by_window<T: Copy, R>(self, width: Width) -> Split<Int, T, R> {
  claim result.width == width and result.unplaced.is_empty()
  claim result.position_count() == @size
  claim (result.parts.size - 1) * width < @size <= result.parts.size * width
  claim every index, part in result.parts {
    part.label == index * width
      and identical(part.vector.contents(), @contents()[part.label..min(part.label + width, @size)])
  }

  parts = List.filled_by(@size.ceil_div(width), index => @window_from(index * width, width))
  prove every count in 0..=parts.size {
    parts[..count].sum(part => part.vector.size) == min(count * width, @size)
  }

  Split { parts, width, unplaced: Map() }
}

fn GapVec.window_from<T: Copy, R>(self, start: Int, width: Width) -> Part<Int, T, R> {
  require 0 <= start <= @size

  claim result.label == start
  claim identical(result.vector.contents(), @contents()[start..min(start + width, @size)])

  var vector = GapVec<T, R>.new()
  for position in start..start + min(width, @size - start) {
    invariant identical(vector.contents(), @contents()[start..position])

    vector.push(@copy_at(position))
  }

  Part { label: start, vector }
}

// How many positions are in a part or unplaced.
pub spec fn Split.position_count(self) -> Int {
  @parts.sum(part => part.vector.size) + @unplaced.values().sum()
}

// There's one part for each present key, in order of first occurrence, with just that key's
// positions. The other positions are counted as unplaced.
pub spec fn is_grouped<K: Owned + Copy + Key, T: Owned, R: Reason>(
  split: Split<K, T, R>,
  column: GapVec<T, R>,
  keys: GapVec<K, R>,
) -> Bool {
  column.size == keys.size
    and split.width is none
    and identical(split.parts.map(part => part.label), first_occurrences(keys.present_values()))
    and (every part in split.parts {
      identical(part.vector.contents(), members(column, keys, part.label, column.size))
    })
    and lists_counts(split.unplaced, unplaced_reasons(column, keys, column.size))
}

// What the positions before `end` hold, among those that have this key.
pub spec fn members<K: Owned + Key, T: Owned, R: Reason>(
  column: GapVec<T, R>,
  keys: GapVec<K, R>,
  key: K,
  end: Int,
) -> [Slot<T, R>] {
  require 0 <= end <= column.size, column.size == keys.size

  if end == 0 { return [] }
  before = members(column, keys, key, end - 1)
  if keys.contents()[end - 1] is :present(own) and own == key {
    before + [column.contents()[end - 1]]
  } else {
    before
  }
}

// The reason for each position before `end` whose key is absent.
pub spec fn unplaced_reasons<K: Owned, T: Owned, R: Reason>(
  column: GapVec<T, R>,
  keys: GapVec<K, R>,
  end: Int,
) -> [R] {
  require 0 <= end <= column.size, column.size == keys.size

  if end == 0 { return [] }
  before = unplaced_reasons(column, keys, end - 1)
  :absent(reason) = keys.contents()[end - 1] else return before
  if column.contents()[end - 1] is :absent(own) and is_strongest(own, [own, reason]) {
    before + [own]
  } else {
    before + [reason]
  }
}
