// Laws about summaries, from the side of someone who reads one.
part of proved

// No answer rests on fewer values than were asked for, and no hole plays down what went wrong.
pub fn summary_hides_nothing(
  split: Split<Int, Int, AnyReason>,
  enough: Enough<AnyReason>,
) -> Summary<Int, Int, AnyReason> {
  claim result.answers.size == split.parts.size
  claim every index, part in split.parts {
    match result.answers.contents()[index] {
      :present(_) => {
        result.parts[index].present >= max(1, enough.least_count)
          and if enough.least_percent == 100 {
            result.parts[index].present >= (split.width else part.vector.size)
          }
      }
      :absent(shown) => every slot in part.vector.contents() {
        if slot is :absent(own) { shown.level >= own.level }
      }
    }
  }

  split.min(enough)
}

// A part in which nothing was read says why, in its own words.
pub fn empty_part_keeps_its_reason(
  split: Split<Int, Int, AnyReason>,
  enough: Enough<AnyReason>,
) -> Column {
  claim result.size == split.parts.size
  claim every index, part in split.parts {
    if part.vector.present_values().size == 0 {
      result.contents()[index] is :absent(shown) and part.vector.absent_reasons().has(shown)
    }
  }

  split.max(enough).answers
}

// With `too_few` ranked as README.md advises, filling the answers never covers a part's own reading
// with another part's answer.
pub fn filling_covers_no_reading(
  split: Split<Int, Int, AnyReason>,
  enough: Enough<AnyReason>,
  max_gap: gapvec.GapLimit,
  index: Int,
) -> (Column, Column) {
  require 0 <= index < split.parts.size

  spec part = split.parts[index].vector
  spec ranks_as_advised = not enough.too_few.fillable and every own in part.absent_reasons() {
    if own.fillable { own.level < enough.too_few.level }
  }

  claim result.0.size == result.1.size == split.parts.size
  claim if ranks_as_advised and part.present_values().size > 0 {
    result.1.contents()[index] == result.0.contents()[index]
  }

  peaks = split.max(enough).answers
  (peaks, filling_invents_nothing(peaks, max_gap, index))
}

// The numbers that a user would print add up to all of the split's positions, which `by_group` and
// `by_window` claim to be the column's size. This holds for each of the five reductions.
pub proof fn every_position_is_counted<Label: Owned + Copy, Answer: Owned, T: Owned, R: Reason>(
  summary: Summary<Label, Answer, R>,
  split: Split<Label, T, R>,
  enough: Enough<R>,
) {
  require gapvec.reports_on(summary, split, enough)

  claim summary.parts.sum(part => part.present + part.left_out.values().sum())
      + summary.unplaced.values().sum()
    == split.position_count()

  prove every index, part in summary.parts {
    part.present + part.left_out.values().sum() == split.parts[index].vector.size
  } by {
    gapvec.packing_keeps_order(split.parts[index].vector)
  }
}
