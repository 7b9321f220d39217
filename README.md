# uncertain
Arithmetic on uncertain values, for Stet programs. Estimates of cost or travel time are often ranges, and combining their midpoints hides the risk. With this package you build a formula from the ranges themselves. It works the formula out in many randomly drawn *worlds*, and gives you percentiles, a histogram, or a yes or no that took only as many worlds as it needed.

Add it to your project with `stet add PATH/TO/THIS/FOLDER local/uncertain`, and then:

```stet
import local/uncertain { chance, roughly, uniform }

fn main() {
  rate = uniform("hourly rate", 60, 90)
  kitchen = roughly("kitchen hours", 30, 70).times(rate)
  pipes = chance("bad pipes", 0.25).choose(rate.times(20), 0)
  cost = kitchen.plus(pipes).plus(1200)

  samples = cost.sample()
  Console.print("median {samples.percentile(50).round()}, 95th {samples.percentile(95).round()}")

  affordable = cost.is_at_most(6500)
  Console.print("{affordable.is_more_likely_than(0.8)}")
  Console.print("{affordable.given(rate.is_above(85)).is_more_likely_than(0.8)}")
}
```
```text
median 4942, 95th 7407
yes (happened: 767, did not: 129, excluded: 0)
no (happened: 429, did not: 159, excluded: 2996)
```

demo/main.stet plans a trip to the airport and draws a histogram. Build it with `stet build demo/main.stet -o tmp/demo`, and run tmp/demo.

## Inputs
**An input is known by its name,** and takes one value in each world. Above, the kitchen and the pipes are always billed at the same rate. So give two names to two things that can turn out differently, as in `roughly("task {n}", 2, 8)` in a loop. If one formula gives a name two different distributions, a question about it fails.

| Call | What it is |
|-|-|
| `uniform(name, low, high)` | Equally likely to be anywhere in the range |
| `triangular(name, low, likeliest, high)` | Always in the range, and more often near its likeliest value |
| `roughly(name, low, high)` | In the range nine times in ten, and never negative (log-normal) |
| `normal(name, mean, deviation)` | On a bell curve |
| `one_of(name, values)` | Equally likely to be each item, such as each past measurement |
| `chance(name, probability)` | An event that happens with a probability from 0 to 1 |
| `exactly(value)` | The same in every world |

## Formulas
A `Quantity` is an uncertain number, and an `Event` happens in some worlds. Both are cheap to copy and never change. An operation that takes a Quantity takes a plain number too.

| Kind | Methods |
|-|-|
| Arithmetic | `plus` `minus` `times` `over` `pow` `min` `max` `negated` `abs` `sqrt` `exp` `ln` `floor` `ceil` |
| Comparisons, which give an Event | `is_below` `is_above` `is_at_most` `is_at_least` `is_exactly` |
| Logic on Events | `and_also` `or_else` `negated` |
| A branch | `event.choose(if_so, if_not)` |
| A condition | `quantity.given(condition)`, `event.given(condition)` |

A world that violates a condition anywhere in a formula is excluded and counted, even if that condition is in a branch that the world doesn't take.

## Questions
`quantity.sample(worlds: 10_000, seed: 0)` returns `Samples`:

| Member | What it gives |
|-|-|
| `percentile(percent)` | The lowest value that at least this percent of the kept worlds don't exceed, for a percent from 0 to 100 |
| `histogram(bins: 20)` | Equal `bins` that span the finite values, each with a `low`, a `high` and a `count`, and the counts `below` and `above` them |
| `histogram_between(low, high, bins: 20)` | The same, over a range that you choose |
| `values` | The kept worlds' values, from lowest to highest |
| `kept()`, `excluded` | How many worlds met every condition, and how many didn't |

`event.is_more_likely_than(threshold, risk: 0.01, budget: 100_000, seed: 0)` draws 64 worlds at a time until the question is settled or the budget is spent. Its `Decision` has an `answer` of `:yes`, `:no` or `:undecided`, the counts `happened`, `did_not` and `excluded`, and their sum, `drawn()`.

The chance of a wrong yes or no is at most `risk`, however many stages it takes. Closer questions cost more: near a threshold of 0.5, a gap of 0.1 takes about 400 worlds, and a gap of 0.01 about 50,000.

A seed always gives an input the same value in the same world, whichever formula asks. So answers repeat, and two plans can be compared in the same worlds. For fresh worlds, pass another seed.

## Failures
A call fails with a `Problem`, which prints as a sentence.

| Case | When |
|-|-|
| `:bad_input` | An input's parameters are impossible, or aren't finite. |
| `:bad_question` | A number in a question is out of range. |
| `:conflicting_inputs` | One name has two distributions. |
| `:undefined_in_world` | In a world that wasn't excluded, the formula or a condition has no value, as after 0 / 0. Guard it with `choose` or `given`. Infinity counts as a value. |
| `:all_excluded` | A sample kept no worlds. |

## Speed
On one core, bench/main.stet samples the cost of a 100-task project in a million worlds in under a second. A question takes about 700 bytes for each distinct part of its formula, and a sample keeps 8 bytes for each world.

## What's proved, and what's only tested
These are proved, for each question that gets an answer:
- A sample's kept and excluded worlds add up to the number that you asked for.
- A decision's counts add up to no more than its budget, and to exactly the budget if it's undecided. It draws another stage only while the counts so far are judged undecided.
- A yes comes only if the event's share of the kept worlds was above the threshold, and a no only if it wasn't or the threshold is 1.
- A histogram's counts add up to the number of kept worlds, and a percentile is one of the sample's values.

A formula is flattened into steps, which are run on a batch of worlds at a time. These are proved of those parts:
- No input's name has two steps, and each step is computed from its operands' values in the same world. Subtracting a finite value from itself gives zero.
- A batch gives the values of exactly those worlds that violate none of the steps' conditions. It fails if, and only if, one of those worlds is undefined.

These are only tested:
- That the steps mean what your formula does, and that the batches' values all reach the answer. Generated formulas are compared with a plain model. Shared parts are recognized by SHA-256, which is assumed not to collide.
- The risk of a wrong answer. It rests on a known theorem (see core/evidence.stet), and the tests work it out exactly for runs of up to 400 worlds.
- That inputs follow their distributions, are independent, and repeat with their seed.
- Which value a percentile picks, and which bin a value goes in.
