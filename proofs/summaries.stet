// Laws about summaries, from the side of someone who reads one.
part of proved

// No answer rests on fewer values than were asked for, and no hole plays down what went wrong.
pub fn summary_hides_nothing(
  split: Split<Int, Int, AnyReason>,
  enough: Enough<AnyReason>,
) -> Summary<Int, Int, AnyReason> {
  claim result.answers.size == split.parts.size
  claim every index, part in split.parts {
    match result.answers.contents()[index] {
      :present(_) => {
        result.parts[index].present >= max(1, enough.least_count)
          and if enough.least_percent == 100 {
            result.parts[index].present >= (split.width else part.vector.size)
          }
      }
      :absent(shown) => every slot in part.vector.contents() {
        if slot is :absent(own) { shown.level >= own.level }
      }
    }
  }

  split.min(enough)
}

// The numbers that a user would print add up to all of the split's positions, which `by_group` and
// `by_window` claim to be the column's size. This holds for each of the five reductions.
pub proof fn every_position_is_counted<Label: Owned + Copy, Answer: Owned, T: Owned, R: Reason>(
  summary: Summary<Label, Answer, R>,
  split: Split<Label, T, R>,
  enough: Enough<R>,
) {
  require gapvec.reports_on(summary, split, enough)

  claim summary.parts.sum(part => part.present + part.left_out.values().sum())
      + summary.unplaced.values().sum()
    == split.position_count()

  prove every index, part in summary.parts {
    part.present + part.left_out.values().sum() == split.parts[index].vector.size
  } by {
    gapvec.packing_keeps_order(split.parts[index].vector)
  }
}
