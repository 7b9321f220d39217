// How early should you leave for the airport? The typical times add up to 57 minutes, but if you
// allow only that long, you miss the flight more often than not.

import uncertain { Histogram, chance, roughly, triangular, uniform }

const longest_bar = 40

fn main() {
  // One storm slows both the drive and the shuttle, so their delays come together.
  storm = chance("storm", 0.2)
  slowdown = storm.choose(uniform("slowdown", 1.2, 1.8), 1.0)
  drive = roughly("drive", 20, 45).times(slowdown)
  shuttle = uniform("shuttle", 5, 19).times(slowdown)
  security = triangular("security", 5, 15, 40)
  trip = drive.plus(shuttle).plus(security)

  samples = trip.sample()
  Console.print("Minutes from home to the gate")
  print_chart(samples.histogram_between(30, 130, bins: 10))
  for percent in [50.0, 90.0, 99.0] {
    Console.print("{percent}% of trips take at most {samples.percentile(percent).ceil()} minutes.")
  }

  Console.print("\nAm I more than 90% likely to make it?")
  for minutes in [57.0, 89.0, 100.0] {
    on_time = trip.is_at_most(minutes)
    Console.print("With {minutes} minutes: {on_time.is_more_likely_than(0.9, budget: 5000)}")
  }

  in_a_storm = trip.is_at_most(100.0).given(storm)
  Console.print("With 100 minutes, in a storm: {in_a_storm.is_more_likely_than(0.9)}")
}

fn print_chart(histogram: Histogram) {
  var rows: List<(Text, Int)> = [("less", histogram.below)]
  for bin in histogram.bins { rows.push(("{bin.low}-{bin.high}", bin.count)) }
  rows.push(("more", histogram.above))

  most = rows.map(((_, count)) => count).max() else panic("there are always two rows")
  for (label, count) in rows {
    bar = "#".repeat(count * longest_bar / most)
    Console.print("{label.pad_start(8)} {"{count}".pad_start(5)} {bar}".trim_end())
  }
}
