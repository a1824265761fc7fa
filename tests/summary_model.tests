// Compares summaries with a slow model, which works on plain lists and searches once for each part.
import gapvec { Enough, GapVec, Slot, Split, Summary }
import ./helpers {
  Cell, Column, Length, Why, cells, expect_listed, reasons_of, stretched, strongest, values_of,
}

// These are small, so that drawn parts often land on either side of what's enough.
type Region = Int where 0 <= it <= 3
type Few = Int where 0 <= it <= 5

data ModelPart { label: Int, slots: List<Cell>, out_of: Int }
data Model { parts: List<ModelPart>, unplaced: List<Why> }

fn model_groups(slots: [Cell], keys: [Slot<Int, Why>]) -> Model {
  var model = Model { parts: [], unplaced: [] }
  for position, key in keys {
    match key {
      :absent(reason) => model.unplaced.push(strongest([slots[position], Cell.absent(reason)]))
      :present(label) => if keys.find(key) == position {
        var members = List<Cell>()
        for at, slot in slots {
          if keys[at] == key { members.push(slot) }
        }

        model.parts.push(ModelPart { label, out_of: members.size, slots: members })
      }
    }
  }

  model
}

fn model_windows(slots: [Cell], width: Int) -> Model {
  var parts = List<ModelPart>()
  for position, slot in slots {
    if position % width == 0 {
      parts.push(ModelPart { label: position, slots: [], out_of: width })
    }

    parts[parts.size - 1].slots.push(slot)
  }

  Model { parts, unplaced: [] }
}

fn ModelPart.has_answer(self, enough: Enough<Why>) -> Bool {
  count = values_of(@slots).size
  count > 0 and count >= enough.least_count and count * 100 / @out_of >= enough.least_percent
}

fn expect_summary<Answer: Owned + Copy + Equal>(
  summary: Summary<Int, Answer, Why>,
  model: Model,
  enough: Enough<Why>,
  reduce: fn(Column) -> Answer?,
) {
  expect summary.answers.size == model.parts.size and summary.parts.size == model.parts.size
  expect_listed(summary.unplaced, model.unplaced)
  for index, part in model.parts {
    counts = summary.parts[index]
    expect counts.label == part.label and counts.size == part.slots.size
    expect counts.present == values_of(part.slots).size
    expect_listed(counts.left_out, reasons_of(part.slots))
    match summary.answers.at(index) {
      :present(answer) => expect part.has_answer(enough) and reduce(Column.of(part.slots)) == answer
      :absent(reason) => {
        expect not part.has_answer(enough)
        if values_of(part.slots).is_empty() {
          expect reason == strongest(part.slots)
        } else {
          expect reason == strongest(part.slots + [Cell.absent(enough.too_few)])
        }
      }
    }
  }
}

fn expect_agreement(split: Split<Int, u8, Why>, model: Model, enough: Enough<Why>) {
  expect_summary(split.min(enough), model, enough, part => part.min().answer)
  expect_summary(split.max(enough), model, enough, part => part.max().answer)
  expect_summary(split.mean(enough), model, enough, part => part.mean().answer)

  var terms = List<u8>(), steps = List<u8>()
  sums = split.sum(enough, value => {
    terms.push(value)
    Int(value)
  })

  lists = split.fold<List<u8>>(enough, [9], (so_far, value) => {
    steps.push(value)
    so_far + [value]
  })

  expect_summary(sums, model, enough, part => part.sum(Int).answer)
  expect_summary<List<u8>>(lists, model, enough, part => [u8(9)] + part.values)

  answered = model.parts.filter(part => part.has_answer(enough))
  expect terms == answered.flat_map(part => values_of(part.slots)) and steps == terms
}

test "groups agree with the model" (
  pattern: List<Cell>,
  key_pattern: List<Slot<Region, Why>>,
  size: Length,
  least_count: Few,
  least_percent: gapvec.Percent,
  too_few: Why,
) {
  slots = cells(pattern, size)
  keys = GapVec<Region, Why>.of(stretched(key_pattern, size, :present(0))).map(Int)
  expect_agreement(Column.of(slots).by_group(keys), model_groups(slots, keys.slots()), Enough {
    least_count,
    least_percent,
    too_few,
  })
}

test "windows agree with the model" (
  pattern: List<Cell>,
  size: Length,
  narrow: Few,
  wide: gapvec.Width,
  least_count: Few,
  least_percent: gapvec.Percent,
  too_few: Why,
) {
  slots = cells(pattern, size)
  for width in [narrow + 1, 70, wide] {
    expect_agreement(Column.of(slots).by_window(width), model_windows(slots, width), Enough {
      least_count,
      least_percent,
      too_few,
    })
  }
}
