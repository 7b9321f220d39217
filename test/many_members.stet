// A group has no limit on its members, and a large one is sampled in seconds.

import uncertain { exactly, group, triangular }

const tasks = 100_000

fn main() -> u8 {
  start = Clock.monotonic()
  member = group("project", 0.3).member()
  var total = exactly(0)
  for task in 1..=tasks {
    total = total.plus(triangular("task{task}", 80, 100, 160, member))
  }

  // So many tasks leave only what they share, which puts a task's 90th percentile at about 125.6.
  // Independent ones would average 113.4.
  average = total.sample(1000).percentile(90) / F64(tasks)
  elapsed = Clock.monotonic() - start
  Console.print("{average} in {elapsed}")
  if (average - 125.6).abs() < 2.0 and elapsed < 1m { 0 } else { 1 }
}
