// Cleans up a morning of temperatures from a greenhouse's two probes.
//
// `stet prove` also proves this program by itself, and prints "Not proved" for the proof steps of
// any function that it doesn't call, though proved.stet covers them. So keep its calls of `set`,
// `by_window` and `by_group`.
import gapvec { Enough, GapVec, Reason, Slot, first_present }

// A missed radio packet says nothing about the air, so the last reading can stand in for it. The
// others need a person to look, and mustn't be papered over. Too few outranks missed, so that an
// hour which has a reading can't be filled from the hour before.
table Fault   | urgency: Int | may_fill: Bool {
  missed      | 1            | true
  too_few     | 2            | false
  implausible | 3            | false
  broken      | 4            | false
}

Fault is Reason {
  fn priority(self) -> Int { @urgency }
  fn is_fillable(self) -> Bool { @may_fill }
}

type Temperatures = GapVec<F64, Fault>

// The logger writes "-" for a missed packet, and an error code if the probe has failed.
fn read_word(word: Str) -> Slot<F64, Fault> {
  if word.to_float() is some(degrees) { return :present(degrees) }
  :absent(if word == "-" { :missed } else { :broken })
}

fn read_log(log: Str) -> Temperatures {
  readings = Temperatures.of(log.words().map(read_word))
  readings.and_then(degrees => {
    if -30.0 <= degrees <= 60.0 { :present(degrees) } else { :absent(:implausible) }
  })
}

fn main() {
  roof = read_log("18 - 21 - - 26 850 E4 - - - 24")
  var bench = read_log("17 19 20 - - 24 - - 27 - - 23")

  // The gardener found the bench probe knocked off its stand, which its log doesn't show.
  bench.set(10, :absent(:broken))

  Console.print("roof      {roof}")
  Console.print("bench     {bench}")
  Console.print("spread    {roof.zip_with(bench, (high, low) => high - low)}")

  merged = first_present([roof, bench])
  Console.print("merged    {merged}")

  filled = merged.fill_forward(max_gap: 2)
  Console.print("filled    {filled}")

  is_hot = filled.map(degrees => degrees > 25.0)
  Console.print("hot       {filled.filter(is_hot, unknown: :drop)}")
  Console.print("maybe hot {filled.filter(is_hot, unknown: :keep)}")

  mean = filled.mean()
  if mean.answer is some(degrees) {
    Console.print("The mean of {mean.used} readings is {degrees.to_fixed(1)}.")
  }

  for fault, count in mean.left_out { Console.print("  left out as {fault}: {count}") }

  // The probes report every 15 minutes, and a summary needs three readings in four.
  enough = Enough<Fault> { least_percent: 75, too_few: :too_few }
  Console.print("hourly    {filled.by_window(4).mean(enough).answers}")

  vents = GapVec<Text, Fault>.of_values(List.filled(5, "shut") + List.filled(7, "open"))
  peaks = filled.by_group(vents).max(enough)
  Console.print("peaks     {peaks.answers}")
  for part in peaks.parts {
    Console.print("  vents {part.label}: {part.present} of {part.size} readings")
  }
}
