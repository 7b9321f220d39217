// Times the package on many worlds, and on large formulas.

import uncertain { Membership, Quantity, chance, exactly, group, normal, triangular }

// The cost of a project whose tasks all share an hourly rate, and may each have to be redone.
fn project(tasks: Int, member: Membership?) -> Quantity {
  rate = normal("rate", 80, 5)
  var total = exactly(0)
  for task in 0..tasks {
    hours = triangular("hours {task}", 2, 4, 10, member)
    total = total.plus(chance("redo {task}", 0.1).choose(hours.times(2.0), hours).times(rate))
  }

  total
}

fn timed(label: Str, work: fn() -> Text fails uncertain.Problem) {
  start = Clock.monotonic()
  answer = work()
  Console.print("{label}: {answer} in {(Clock.monotonic() - start).ms()} ms")
}

fn main() {
  for (tasks, worlds) in [(1, 10_000_000), (100, 1_000_000), (100_000, 1000)] {
    label = "{tasks.with_noun("task", "tasks")}, {worlds.with_commas()} worlds"
    timed(label, () => project(tasks, none).sample(worlds).percentile(90).to_fixed(0))
    timed("{label}, with the hours in a group", () => {
      project(tasks, group("hours", 0.3).member()).sample(worlds).percentile(90).to_fixed(0)
    })
  }

  timed("1 task, until 1,000,000 worlds are kept at 1 in 100", () => {
    project(1, none).given(chance("flood", 0.01)).sample_until(1_000_000).percentile(90).to_fixed(0)
  })

  timed("a tie, 100,000,000 worlds", () => {
    "{chance("coin", 0.5).is_more_likely_than(0.5, budget: 100_000_000)}"
  })
}
