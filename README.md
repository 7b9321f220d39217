# uncertain
This Stet package does arithmetic on uncertain values. Estimates of cost or travel time are often ranges, and combining their midpoints hides the risk. Here you build a formula from the ranges themselves, and the package works it out in many randomly drawn *worlds*. You get percentiles, a histogram, or a yes or no that took only as many worlds as it needed.

## Getting started
Add the package to your project with `stet add PATH/TO/THIS/FOLDER local/uncertain`. This program estimates the cost of a new kitchen:

```stet
import local/uncertain { chance, roughly, uniform }

fn main() {
  rate = uniform("hourly rate", 60, 90)
  kitchen = roughly("kitchen hours", 30, 70).times(rate)
  pipes = chance("bad pipes", 0.25).choose(rate.times(20.0), 0.0)
  cost = kitchen.plus(pipes).plus(1200.0)

  samples = cost.sample()
  Console.print("median {samples.percentile(50).round()}, 95th {samples.percentile(95).round()}")

  affordable = cost.is_at_most(6500.0)
  Console.print("{affordable.is_more_likely_than(0.8)}")
  Console.print("{affordable.given(rate.is_above(85.0)).is_more_likely_than(0.8)}")
}
```
```text
median 4942, 95th 7407
yes (happened: 767, did not: 129, excluded: 0)
no (happened: 429, did not: 159, excluded: 2996)
```

It makes some inputs, combines them in a formula, and asks questions. Half of the worlds cost at most 4,942, and 95% cost at most 7,407. The job is more than 80% likely to cost at most 6,500, but not if the rate is above 85.

For a longer example, demo/main.stet plans a trip to the airport and draws a histogram. Build it with `stet build demo/main.stet -o tmp/demo`, and run tmp/demo.

## Making inputs
| Call | What it is |
|-|-|
| `uniform(name, low, high)` | It's equally likely to be anywhere in the range. |
| `triangular(name, low, likeliest, high)` | It's always in the range, and more often near its likeliest value. |
| `roughly(name, low, high)` | It's in the range nine times in ten, and never negative (log-normal). |
| `normal(name, mean, deviation)` | It's on a bell curve. |
| `one_of(name, values)` | It's equally likely to be each item, such as each past measurement. |
| `chance(name, probability)` | It's an event that happens with a probability from 0 to 1. |
| `exactly(value)` | It's the same in every world. Unlike the others' parameters, it may be infinite. |

**An input is known by its name,** and takes one value in each world. Above, the kitchen and the pipes are always billed at the same rate. So two things that can turn out differently need two names, as in `roughly("task {n}", 2, 8)` in a loop. If one formula gives a name two different distributions, a question about it fails. Inputs are independent, unless you put them in a [group](#inputs-that-move-together).

## Building a formula
A `Quantity` is an uncertain number, and an `Event` happens in some worlds. Both are cheap to copy and never change.

| To | Call |
|-|-|
| Do arithmetic | `plus` `minus` `times` `over` `pow` `min` `max` `negated` `abs` `sqrt` `exp` `ln` `floor` `ceil` [`round`](#rounding) |
| Compare quantities, and get an Event | `is_below` `is_above` `is_at_most` `is_at_least` `is_exactly` |
| Combine events | `and_also` `or_else` `negated` |
| Choose between two values | `event.choose(if_so, if_not)` |
| Set a condition | `quantity.given(condition)`, `event.given(condition)` |

An operation that takes a Quantity takes a plain number too, but it [must be a float](#plain-numbers-must-be-floats), as in `plus(1200.0)`.

A world that violates a condition is *excluded* and counted, and the others are *kept*. Answers describe only the kept worlds.

## Asking questions
A seed always gives an input the same value in the same world, whichever formula asks. So answers repeat, and two plans can be compared in the same worlds. For fresh worlds, pass another seed.

### What values does it take?
`quantity.sample(worlds: 10_000, seed: 0)` draws that many worlds, counting excluded ones, and returns `Samples`.

| Member | What it gives |
|-|-|
| `percentile(percent)` | The lowest value that at least this percent of the kept worlds don't exceed. The percent is from 0 to 100, so the 95th is 95 and not 0.95 |
| `histogram(bins: 20)` | Equal `bins` that span the finite values, each with a `low`, a `high` and a `count`, and the counts `below` and `above` them |
| `histogram_between(low, high, bins: 20)` | The same, over a range that you choose |
| `values` | The kept worlds' values, from lowest to highest |
| `kept()`, `excluded` | How many worlds met every condition, and how many didn't |

### Is it likely enough?
`event.is_more_likely_than(threshold, risk: 0.01, budget: 100_000, seed: 0)` asks whether the event's probability is strictly above the threshold. It draws 64 worlds at a time until that's settled or the budget is spent, and excluded worlds spend the budget too. Its `Decision` has an `answer` of `:yes`, `:no` or `:undecided`, the counts `happened`, `did_not` and `excluded`, and their sum, `drawn()`.

The chance of a wrong yes or no is at most `risk`, however many stages it takes. Closer questions cost more. Near a threshold of 0.5, a gap of 0.1 takes about 400 worlds, and a gap of 0.01 takes about 50,000.

### What if a condition is rare?
Then `sample` keeps few of its worlds. `quantity.sample_until(kept: 10_000, seed: 0, patience: 100_000_000)` goes on drawing, and stops at the world that brings the kept ones up to your number.

```stet
import local/uncertain { chance, roughly }

fn main() {
  bill = roughly("repairs", 2000, 9000).given(chance("flood", 0.01))
  samples = bill.sample_until(kept: 10_000)
  Console.print("kept {samples.kept()}, excluded {samples.excluded}")
  Console.print("median {samples.percentile(50).round()}, 95th {samples.percentile(95).round()}")
}
```
```text
kept 10000, excluded 990383
median 4239, 95th 8937
```

It returns the same `Samples` as asking for the kept and excluded worlds together, which here is `bill.sample(1_000_383)`. Later worlds aren't counted, and an undefined one among them fails nothing.

**It gives up once `patience` worlds in a row are excluded,** since a condition may never be met. Each kept world starts that count afresh. The default is ample for a condition that holds in one world in a million. For a rarer one, make it at least 30 divided by the probability. Using up the default takes about a second for a small formula, and minutes or more for a large one, so lower it to hear sooner of an impossible condition.

## Inputs that move together
Independent overruns cancel out, but in a real project they come together. To say so, put the inputs in a group. **Each one keeps exactly the distribution that you gave it.**

```stet
import local/uncertain { exactly, group, roughly, triangular }

fn main() {
  site = group("site", 0.3)
  concrete = group("concrete", 0.8, inside: site)

  var cost = exactly(0)
  for n in 1..=20 {
    crew = if n <= 5 { concrete } else { site }
    cost = cost.plus(triangular("task {n}", 80, 100, 160, crew.member()))
  }

  // The bonus tends to be small when the tasks run over.
  cost = cost.minus(roughly("bonus", 20, 80, site.member(:against)))

  samples = cost.sample()
  Console.print("median {samples.percentile(50).round()}, 90th {samples.percentile(90).round()}")
  Console.print("{cost.is_at_most(2450.0).is_more_likely_than(0.9)}")
}
```
```text
median 2213, 90th 2504
no (happened: 427, did not: 85, excluded: 0)
```

If these inputs were independent, the median would be much the same, but the 90th percentile would be 2,323, and the answer would be yes.

`group(name, correlation)` makes a `Group` whose members have that correlation, from 0 to 1. With `inside:`, it lies in another group, whose correlation can't be higher. Any input joins a group by taking its `member()` as a last argument, or its `member(:against)` to move the opposite way. A formula or an exact value can't take such a `Membership`.

**Two inputs have the correlation of the innermost group that holds both,** directly or not, or its negative if exactly one of them moves against its group. Above, two concrete tasks have 0.8, any other two tasks have 0.3, and a task and the bonus have -0.3. Inputs that no group holds together are independent. A condition on one member shifts the others. Before you use a correlation that you measured, read [what it means](#what-a-correlation-means).

**A group is known by its name,** which is separate from inputs' names. Making it twice in the same way gives the same group. An input's group and direction are part of what it is, so they must be the same wherever its name is used.

## When a call fails
A call fails with a `Problem`, which prints as a sentence.

| Case | When |
|-|-|
| `:bad_input` | An input's parameters are impossible, or aren't finite. |
| `:bad_group` | A group's correlation isn't a number from 0 to 1, or is below that of the group around it. |
| `:bad_places` | `round` was given a number of places that isn't from 0 to 15. |
| `:bad_question` | A number in a question is out of range. |
| `:conflicting_inputs` | One input's name has two distributions, groups or directions, or is both in a group and in none. |
| `:conflicting_groups` | One group's name has two correlations, or two places in the nesting. |
| `:undefined_in_world` | The formula or a condition has [no value](#undefined-values-and-zeros) in a world that wasn't excluded. |
| `:all_excluded` | `sample` kept no worlds. |
| `:too_rare` | `sample_until` gave up. Its `TooRare` has the worlds `kept` and `drawn` by then, and the `patience`. |

## Finer points
### Plain numbers must be floats
A fraction of integers such as `15 / 100` is 0. So arithmetic, comparisons and both values of `choose` refuse integers, and the program doesn't compile:

    error: unmet-trait: `Int` doesn't meet the trait `local/uncertain.…`.

That trait is `Operand`. Stet goes on to suggest a type of your own, but all that you need is a float, as in `x.plus(F64(n))`, `x.times(1.0 / 2.0)` or `x.times(1.0 + F64(percent) / 100.0)`.

**Convert before you divide.** `F64(percent / 100)` compiles, but its fraction is already gone. Numbers that aren't operands need no point, as in `uniform("x", 0, 1)`, `exactly(20)`, `round(2)` and `percentile(50)`.

### A condition holds for the whole formula
That's so even if it's in a branch that a world doesn't take, so `rain.choose(delay.given(rain), 0.0)` excludes every dry world. To apply a condition to just its own branch, write `.given(rain.negated().or_else(condition))`, which makes rain less likely among the kept worlds.

### Undefined values and zeros
A value such as 0 / 0 is undefined, and fails the question if its world is kept. Infinity counts as a value. Guard a value with `choose` or `given`. `choose` can't guard a condition, so use `or_else` or another `given` for that. **Only drawn worlds are looked at,** so a decision that's settled early can miss a rare undefined one.

A zero has no sign, however it came about, and a sample never holds a -0. A positive number over zero is infinity, and a negative one is minus infinity. Zero to a negative power is infinity.

### Rounding
**A computed amount can miss a tie, a whole number or a bin's edge.** Arithmetic is that of 64-bit floats, so 100 times 1.1 is 110.00000000000001. That isn't at most 110, and its `ceil` is 111. Comparisons and bins are exact, so round such an amount first:

```stet
import local/uncertain { chance }

fn main() {
  bill = chance("overrun", 0.1).choose(120.0, 100.0).times(1.1)
  Console.print("{bill.is_at_most(110.0).is_more_likely_than(0.8)}")
  Console.print("{bill.round(2).is_at_most(110.0).is_more_likely_than(0.8)}")
}
```
```text
no (happened: 0, did not: 64, excluded: 0)
yes (happened: 118, did not: 10, excluded: 0)
```

`quantity.round(places: 0)` gives the nearest decimal with that many places, from 0 to 15, and it equals that decimal as you'd write it. Infinities, undefined values, and values too large to have such places stay as they are.

A half goes away from zero, so 2.5 becomes 3 and -2.5 becomes -3. **But a value within a rounding error of a half may go either way.** A float holds 1.005 as slightly less, so at 2 places it becomes 1, and not 1.01.

### The edges of bins
A round value lands in the bin that starts at it, since a round edge such as 0.3 or 3e25 is exact, for sizes from 1e-300 to 1e300. **But an edge may be off by a rounding error if the ends have too many significant digits.** The limit is about 14, and fewer with many bins. Count from the first digit of the larger end to the last of either, so 0.001 to 1000 has seven. A computed end such as 0.7000000000000001 has too many, so round the quantity first.

### What a correlation means
Members move together as bell curves do, which is called a Gaussian copula. In each world a member has a *score* on the standard bell curve, and takes the value at that same percentile of its own distribution. So a list goes by size, whatever order you wrote it in, and a chance happens at the highest scores. At 0, members are independent. At 1, they're all at the same percentile, and those that move against the group are at the opposite one.

**The correlation is that of the scores.** For `normal` inputs, it's that of the values too. Other inputs' values have a weaker one, especially with long tails and rare chances, so a correlation that you measured on such values is too low to use as a group's. In a group at 0.5, the values of two `uniform` members have 0.48, and those of two that are `roughly` 1 to 10 have 0.44. Two chances of 0.1 have 0.25, and both happen in 3.24% of the worlds, where independent ones would in 1%.

### Speed and memory
On one core, bench/main.stet samples the cost of a 100-task project in a million worlds in about a second. Members take longer to draw, so it takes about five seconds with its hours in a group. Members and nesting have no limit, and time and memory grow in step with them. The total of 100,000 members is sampled in 1,000 worlds in about four seconds.

**Worlds and bins have no limit, so bound any such number that comes from outside.** `sample_until` may draw as many as `kept` times `patience` worlds, so bound both. A question takes about 700 bytes for each distinct part of its formula. A sample takes 8 bytes for each kept world and none for an excluded one, and a histogram takes 24 bytes for each bin. A decision keeps only its counts, so a large budget costs time and not memory.

## What's proved, and what's only tested
### Proved
- A sample's values are in order, and none is undefined or -0.
- The kept and excluded worlds of `sample` add up to the number that you asked for.
- `sample_until` keeps exactly as many worlds as you asked for. Whether it answers or gives up, it counts at most `kept` times `patience` worlds.
- A percentile is the lowest of the sample's values that at least that percent of them don't exceed. The share is worked out in floats.
- A histogram's bins have no gap or overlap, and each count, including `below` and `above`, is the number of values that belong there. The bins run between the ends that you gave, or else from the lowest finite value to the highest. There are as many as you asked for, if those ends differ.
- A decision's counts add up to no more than its budget, and to exactly the budget if it's undecided.
- For a threshold above 0 and below 1, a decision is settled exactly when its kept worlds pass the statistical test in core/evidence.stet, worked out in floats. It's then a yes if the event's share of those worlds is above the threshold, and otherwise a no. That this keeps to your `risk` is only tested.
- A threshold of 1 always gets a no. A threshold of 0 gets a yes if the event happened, and is otherwise undecided.
- Each operation gives equal results for equal operands, so none can tell -0 from 0. What those results are is only tested.
- Making a group fails exactly when its correlation isn't from 0 to 1, or is below that of the group around it, and the failure names the group. `round` fails exactly when its places aren't from 0 to 15.
- No call panics or runs forever, unless memory runs out or an `Operand` that you wrote does so. That doesn't limit how much time or memory a call takes.

One rule is checked at run time. If you make or edit a `Decision` yourself, it panics if a count is negative, or if they add up to more than an Int holds.

### Proved, with one assumption
The package tells a formula's parts apart by their SHA-256 hashes. **These proofs assume that two different parts never have the same hash.** They compare the package's answers with core/meaning.stet, which defines a formula's value in each world, and which worlds are kept.
- A sample's values are exactly the formula's values in the kept worlds, with 0 for any -0, and `excluded` is the number of the others.
- `sample_until` gives exactly what `sample` does for its kept and excluded worlds together, with the same seed. It stops at the world that makes up your number, unless it fails first.
- A decision's three counts are those of the first `drawn()` worlds, and no earlier stage would have settled the question.
- Given the seed, an input has the same value in a world whichever formula or question asks, and whatever other members its group has.
- For any quantity `x`, every value of `x.minus(x)` is zero. If `x` can be sampled and its values are finite, then `x.minus(x)` can be sampled too.
- Every value of `x.given(x.is_above(limit))` is above the limit.
- A question fails exactly when one of these is so:
  - One of its numbers is out of range.
  - One name is given to two different inputs, or to two different groups. The failure names such an input or group, and says which kind it is. It doesn't blame one just for being inside a group that has a conflict.
  - The formula or a condition is undefined in a kept world, and the failure names the first such world. Worlds after a question stops don't count.
  - `sample` keeps no worlds.
  - `sample_until` meets `patience` excluded worlds in a row, or draws as many worlds as an Int holds.

### Only tested
The first four are gaps in the proofs just above, which rely on the package's own code for them.
- **Everything about a part goes into its hash.**
- **Each operation gives the right result,** and each call builds the formula that you meant. Generated formulas are put to all three questions, and compared with a plain model.
- **Inputs follow their distributions.** They're independent from world to world, and of each other unless a group holds both. A seed's values stay the same from one version to the next, though a new Stet may change the last digits of `normal`, `roughly` and members.
- **Members keep their distributions, and have their groups' correlations.** That's tried for every kind of input out to the tails, and in generated nestings against a plain model.
- **A wrong answer is no likelier than your `risk`.** That rests on a known theorem (see core/evidence.stet). For some thresholds and risks, the tests work the chance out exactly over the default budget. Up to 100 billion worlds, they check answers against known bounds.
- Bins are equally wide, and a round edge is exact. That's tried at every power of ten from 1e-300 to 1e300.
- `round` gives the nearest decimal, and restores a decimal of up to 15 digits that was missed by a rounding error.
- An input's impossible parameters are refused, and an integer operand doesn't compile.
- A stage is 64 worlds, the defaults are as given here, and failures have the right messages.

The figures for speed and memory were only measured by hand. That excluded worlds take no memory was measured on a sample that excluded five billion.
