// Laws about summaries, from the side of someone who reads one.
part of proved

// No answer rests on fewer values than were asked for, and no hole plays down what went wrong.
pub fn summary_hides_nothing(
  split: Split<Int, Int, AnyReason>,
  enough: Enough<AnyReason>,
) -> Summary<Int, Int, AnyReason> {
  claim result.answers.size == split.parts.size
  claim every index, part in split.parts {
    match result.answers.contents()[index] {
      :present(_) => {
        result.parts[index].present >= max(1, enough.least_count)
          and if enough.least_percent == 100 {
            result.parts[index].present >= (split.width else part.vector.size)
          }
      }
      :absent(shown) => every slot in part.vector.contents() {
        if slot is :absent(own) { shown.level >= own.level }
      }
    }
  }

  split.min(enough)
}
