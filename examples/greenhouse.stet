// Cleans up a morning of temperatures from a greenhouse's two probes.
import gapvec { GapVec, Reason, first_present }

// A missed radio packet says nothing about the air, so the last reading can stand in for it. The
// other two need a person to look, and mustn't be papered over.
table Fault   | urgency: Int | may_fill: Bool {
  missed      | 1            | true
  implausible | 2            | false
  broken      | 3            | false
}

Fault is Reason {
  fn priority(self) -> Int { @urgency }
  fn is_fillable(self) -> Bool { @may_fill }
}

type Temperatures = GapVec<F64, Fault>

// The logger writes "-" for a missed packet, and an error code if the probe has failed.
fn read_log(log: Str) -> Temperatures {
  var readings = Temperatures.new()
  for word in log.words() {
    if word.to_float() is some(degrees) {
      readings.push(:present(degrees))
    } else {
      readings.push(:absent(if word == "-" { :missed } else { :broken }))
    }
  }

  readings.and_then(degrees => {
    if -30.0 <= degrees <= 60.0 { :present(degrees) } else { :absent(:implausible) }
  })
}

fn main() {
  roof = read_log("18 - 21 - - 26 850 E4 - - - 24")
  bench = read_log("17 19 20 - - 24 - - 27 - E2 23")
  Console.print("roof      {roof}")
  Console.print("bench     {bench}")
  Console.print("spread    {roof.zip_with(bench, (high, low) => high - low)}")

  merged = first_present([roof, bench])
  Console.print("merged    {merged}")

  filled = merged.fill_forward(max_gap: 2)
  Console.print("filled    {filled}")

  is_hot = filled.map(degrees => degrees > 25.0)
  Console.print("hot       {filled.filter(is_hot, unknown: :drop)}")
  Console.print("maybe hot {filled.filter(is_hot, unknown: :keep)}")

  mean = filled.mean()
  if mean.answer is some(degrees) {
    Console.print("The mean of {mean.used} readings is {degrees.to_fixed(1)}.")
  }

  for fault, count in mean.left_out { Console.print("  left out as {fault}: {count}") }
}
