# uncertain
Arithmetic on uncertain values, for Stet programs. Estimates of cost or travel time are often ranges, and combining their midpoints hides the risk. With this package you build a formula from the ranges themselves. It works the formula out in many randomly drawn *worlds*, and gives you percentiles, a histogram, or a yes or no that took only as many worlds as it needed.

Add it to your project with `stet add PATH/TO/THIS/FOLDER local/uncertain`, and then:

```stet
import local/uncertain { chance, roughly, uniform }

fn main() {
  rate = uniform("hourly rate", 60, 90)
  kitchen = roughly("kitchen hours", 30, 70).times(rate)
  pipes = chance("bad pipes", 0.25).choose(rate.times(20.0), 0.0)
  cost = kitchen.plus(pipes).plus(1200.0)

  samples = cost.sample()
  Console.print("median {samples.percentile(50).round()}, 95th {samples.percentile(95).round()}")

  affordable = cost.is_at_most(6500.0)
  Console.print("{affordable.is_more_likely_than(0.8)}")
  Console.print("{affordable.given(rate.is_above(85.0)).is_more_likely_than(0.8)}")
}
```
```text
median 4942, 95th 7407
yes (happened: 767, did not: 129, excluded: 0)
no (happened: 429, did not: 159, excluded: 2996)
```

demo/main.stet plans a trip to the airport and draws a histogram. Build it with `stet build demo/main.stet -o tmp/demo`, and run tmp/demo.

## Inputs
**An input is known by its name,** and takes one value in each world. Above, the kitchen and the pipes are always billed at the same rate. So give two names to two things that can turn out differently, as in `roughly("task {n}", 2, 8)` in a loop. If one formula gives a name two different distributions, a question about it fails. Inputs are independent, unless you put them in a [group](#groups).

| Call | What it is |
|-|-|
| `uniform(name, low, high)` | Equally likely to be anywhere in the range |
| `triangular(name, low, likeliest, high)` | Always in the range, and more often near its likeliest value |
| `roughly(name, low, high)` | In the range nine times in ten, and never negative (log-normal) |
| `normal(name, mean, deviation)` | On a bell curve |
| `one_of(name, values)` | Equally likely to be each item, such as each past measurement |
| `chance(name, probability)` | An event that happens with a probability from 0 to 1 |
| `exactly(value)` | The same in every world. Unlike the others' parameters, it may be infinite |

## Formulas
A `Quantity` is an uncertain number, and an `Event` happens in some worlds. Both are cheap to copy and never change. An operation that takes a Quantity takes an `F64` too.

| Kind | Methods |
|-|-|
| Arithmetic | `plus` `minus` `times` `over` `pow` `min` `max` `negated` `abs` `sqrt` `exp` `ln` `floor` `ceil` [`round`](#rounding) |
| Comparisons, which give an Event | `is_below` `is_above` `is_at_most` `is_at_least` `is_exactly` |
| Logic on Events | `and_also` `or_else` `negated` |
| A branch | `event.choose(if_so, if_not)` |
| A condition | `quantity.given(condition)`, `event.given(condition)` |

**A plain number in a formula must be a float.** That goes for all arithmetic, all comparisons and both values of `choose`, since a fraction of integers such as `15 / 100` is 0. A program that gives one of them an integer doesn't compile:

    error: unmet-trait: `Int` doesn't meet the trait `local/uncertain.…`.

That trait is `Operand`. Stet goes on to suggest a type of your own, but all that you need is a float:

| Refused | Write |
|-|-|
| `x.plus(1200)` | `x.plus(1200.0)` |
| `x.plus(n)` | `x.plus(F64(n))` |
| `x.times(1 / 2)` | `x.times(1.0 / 2.0)` |
| `x.times(1 + percent / 100)` | `x.times(1.0 + F64(percent) / 100.0)` |

Convert before you divide: `F64(percent / 100)` is a float, so it compiles, but its fraction is already gone. Numbers that aren't operands need no point, as in `uniform("x", 0, 1)`, `exactly(20)`, `round(2)` and `percentile(50)`.

A world that violates a condition anywhere in a formula is excluded and counted, even if that condition is in a branch that the world doesn't take. To apply one to just its own branch, write `.given(rain.negated().or_else(condition))`, which makes rain less likely among the kept worlds.

**A zero has no sign,** whether it was written as -0, negated, multiplied, rounded or too small to hold. A positive number over zero is infinity, a negative one is minus infinity, and zero over zero is undefined. Zero to a negative power is infinity. A sample never holds a -0.

### Rounding
**A computed amount can miss a tie, a whole number or a bin's edge.** Arithmetic is that of floats, so 100 times 1.1 is 110.00000000000001. That isn't at most 110, and its `ceil` is 111. The package can't know which tiny differences you meant, so comparisons and bins are exact. Round such an amount first:

```stet
import local/uncertain { chance }

fn main() {
  bill = chance("overrun", 0.1).choose(120.0, 100.0).times(1.1)
  Console.print("{bill.is_at_most(110.0).is_more_likely_than(0.8)}")
  Console.print("{bill.round(2).is_at_most(110.0).is_more_likely_than(0.8)}")
}
```
```text
no (happened: 0, did not: 64, excluded: 0)
yes (happened: 118, did not: 10, excluded: 0)
```

`quantity.round(places: 0)` gives the nearest decimal with that many places, from 0 to 15, and it equals that decimal as you'd write it. Infinities, undefined values, and values too large to have such places stay as they are.

A half goes away from zero, so 2.5 becomes 3 and -2.5 becomes -3. **But a value within a rounding error of a half may go either way.** A float holds 1.005 as slightly less, so at 2 places it becomes 1, and not 1.01.

## Groups
Independent overruns cancel out, but in a real project they come together. To say so, put the inputs in a group. **Each one keeps exactly the distribution that you gave it.**

```stet
import local/uncertain { exactly, group, roughly, triangular }

fn main() {
  site = group("site", 0.3)
  concrete = group("concrete", 0.8, inside: site)

  var cost = exactly(0)
  for n in 1..=20 {
    crew = if n <= 5 { concrete } else { site }
    cost = cost.plus(triangular("task {n}", 80, 100, 160, crew.member()))
  }

  // The bonus tends to be small when the tasks run over.
  cost = cost.minus(roughly("bonus", 20, 80, site.member(:against)))

  samples = cost.sample()
  Console.print("median {samples.percentile(50).round()}, 90th {samples.percentile(90).round()}")
  Console.print("{cost.is_at_most(2450.0).is_more_likely_than(0.9)}")
}
```
```text
median 2213, 90th 2504
no (happened: 427, did not: 85, excluded: 0)
```

Without the groups the median is much the same, but the 90th percentile is 2323, and the answer is yes.

| Call | What it is |
|-|-|
| `group(name, correlation)` | A `Group` whose members have this correlation, from 0 to 1 |
| `group(name, correlation, inside: other)` | The same, inside another group, whose correlation can't be higher. They nest to any depth |
| `site.member()` | A `Membership`, which any input takes as its last argument, and then moves with the group. A formula or an exact value can't take one |
| `site.member(:against)` | The same, for an input that moves against the group |

**Two inputs have the correlation of the innermost group that holds both,** directly or not, or its negative if exactly one of them moves against its group. Above, two concrete tasks have 0.8, any other two tasks have 0.3, and a task and the bonus have -0.3. Inputs that no group holds together are independent. A condition on one member shifts the others, as the kept worlds dictate.

**A group is known by its name,** which is separate from inputs' names, so making it twice in the same way gives the same group. A question fails if its formula gives a group's name two correlations or two places in the nesting. An input's group and direction are part of what it is, so a question also fails if one input's name is in two groups, in both directions, or both in a group and in none.

### What the correlation means
Members move together as bell curves do, which is called a Gaussian copula. In each world a member has a *score* on the standard bell curve, and takes the value at that same percentile of its own distribution. A high score means a high value, so a list goes by size, whatever order you wrote it in, and a chance happens at the highest scores. At 0, members are independent. At 1, they're all at the same percentile, and those that move against the group are at the opposite one.

**The correlation is that of the scores.** For `normal` inputs, it's that of the values too. Other inputs' values have a weaker one: only a little for even shapes, but a lot for long tails and rare chances. So a correlation that you measured on such values is too low to use as a group's. In a group at 0.5:

| Two members that are each | Their values' correlation |
|-|-|
| `normal` | 0.5 |
| `uniform` | 0.48 |
| `roughly` 1 to 10 | 0.44 |
| a `chance` of 0.1 | 0.25. Both happen in 3.24% of the worlds, where independent ones would in 1% |

## Questions
`quantity.sample(worlds: 10_000, seed: 0)` returns `Samples`:

| Member | What it gives |
|-|-|
| `percentile(percent)` | The lowest value that at least this percent of the kept worlds don't exceed, for a percent from 0 to 100 |
| `histogram(bins: 20)` | Equal `bins` that span the finite values, each with a `low`, a `high` and a `count`, and the counts `below` and `above` them |
| `histogram_between(low, high, bins: 20)` | The same, over a range that you choose |
| `values` | The kept worlds' values, from lowest to highest |
| `kept()`, `excluded` | How many worlds met every condition, and how many didn't |

**A round value lands in the bin that starts at it,** since a round edge such as 0.3 or 3e25 is exact, for sizes from 1e-300 to 1e300. But if the ends have too many significant digits (about 14, and fewer with many bins), an edge may be off by a rounding error. Count from the first digit of the larger end to the last of either, so 0.001 to 1000 has seven. A computed end such as 0.7000000000000001 has too many, so [round](#rounding) the quantity first.

`event.is_more_likely_than(threshold, risk: 0.01, budget: 100_000, seed: 0)` draws 64 worlds at a time until the question is settled or the budget is spent. Its `Decision` has an `answer` of `:yes`, `:no` or `:undecided`, the counts `happened`, `did_not` and `excluded`, and their sum, `drawn()`.

The chance of a wrong yes or no is at most `risk`, however many stages it takes. Closer questions cost more: near a threshold of 0.5, a gap of 0.1 takes about 400 worlds, and a gap of 0.01 about 50,000.

A seed always gives an input the same value in the same world, whichever formula asks. So answers repeat, and two plans can be compared in the same worlds. For fresh worlds, pass another seed.

### Sampling until enough worlds are kept
With a rare condition, `sample` keeps few of its worlds. `quantity.sample_until(kept: 10_000, seed: 0, patience: 100_000_000)` takes the seed's worlds in their usual order, and stops at the one that brings the kept ones up to your number.

```stet
import local/uncertain { chance, roughly }

fn main() {
  bill = roughly("repairs", 2000, 9000).given(chance("flood", 0.01))
  samples = bill.sample_until(kept: 10_000)
  Console.print("kept {samples.kept()}, excluded {samples.excluded}")
  Console.print("median {samples.percentile(50).round()}, 95th {samples.percentile(95).round()}")
}
```
```text
kept 10000, excluded 990383
median 4239, 95th 8937
```

It returns the same `Samples` as asking for the kept and excluded worlds together, which here is `bill.sample(1_000_383)`. Worlds after the stop aren't counted, and an undefined one among them fails nothing.

**It gives up once `patience` worlds in a row are excluded,** and fails as `:too_rare`, since a condition that's never met would otherwise make it run forever. Each kept world starts that count afresh. The default is ample for conditions that hold in one world in a million. For rarer ones, make it at least 30 divided by their probability. Using it all up takes about a second for a small formula, and minutes or more for a large one, so lower it to hear sooner of an impossible condition.

## Failures
A call fails with a `Problem`, which prints as a sentence.

| Case | When |
|-|-|
| `:bad_input` | An input's parameters are impossible, or aren't finite. |
| `:bad_group` | A group's correlation isn't a number from 0 to 1, or is below that of the group around it. |
| `:bad_places` | `round` was given a number of places that isn't from 0 to 15. |
| `:bad_question` | A number in a question is out of range. |
| `:conflicting_inputs` | One input's name has two distributions, groups or directions, or is both in a group and in none. |
| `:conflicting_groups` | One group's name has two correlations, or two places in the nesting. |
| `:undefined_in_world` | In a world that wasn't excluded, the formula or a condition has no value, as after 0 / 0. Guard a value with `choose` or `given`, and a condition with `or_else` or another `given`. Infinity counts as a value. Only drawn worlds are looked at, so a decision that's settled early can miss a rare one. |
| `:all_excluded` | `sample` kept no worlds. |
| `:too_rare` | `sample_until` gave up. Its `TooRare` has the worlds `kept` and `drawn` by then, and the `patience`. |

## Speed and memory
On one core, bench/main.stet samples the cost of a 100-task project in a million worlds in about a second. A question takes about 700 bytes for each distinct part of its formula.

A member takes longer to draw than an input in no group, so that project takes about five seconds with its hours in a group. Members and nesting have no limit, and time and memory grow in step with them: the total of 100,000 members is sampled in 1,000 worlds in about four seconds.

**Worlds and bins have no limit, so bound any such number that comes from outside** before you pass it on. A sample takes 8 bytes for each world that it keeps and none for those that it excludes, and a histogram takes 24 bytes for each bin. `sample_until` may draw as many as `kept` times `patience` worlds, so bound both. A decision keeps only its counts, so a large budget costs time and not memory.

## What's proved, and what's only tested
### Proved
- A sample's values are in order, and none is undefined or -0.
- Each operation gives equal results for equal operands, so none can tell -0 from 0. What those results are, as for 1 over 0, is only tested.
- From `sample`, the kept and excluded worlds add up to the number that you asked for.
- From `sample_until`, there are exactly as many kept worlds as you asked for. Whether it answers or gives up, it counts at most `kept` times `patience` worlds.
- A percentile is the lowest of the sample's values that at least that percent of them don't exceed. The share is worked out in floats.
- A histogram's bins have no gap or overlap, and each count, including `below` and `above`, is the number of values that belong there.
- The bins run between the ends that you gave, or else from the lowest finite value to the highest. There are as many as you asked for, if those ends differ.
- A decision's counts add up to no more than its budget, and to exactly the budget if it's undecided.
- For a threshold above 0 and below 1, a decision is settled exactly when its kept worlds pass the statistical test in core/evidence.stet, worked out in floats. It's then a yes if the event's share of those worlds is above the threshold, and otherwise a no. That this test keeps to your `risk` is only tested.
- A threshold of 1 always gets a no. A threshold of 0 gets a yes if the event happened, and is otherwise undecided.
- Making a group fails exactly when its correlation isn't from 0 to 1, or is below that of the group around it. The failure names the group.
- `round` fails exactly when its places aren't from 0 to 15.
- No call panics or runs forever, unless memory runs out or an `Operand` that you wrote does so. That doesn't limit how much time or memory a call takes.

### Proved, with one assumption
The package tells a formula's parts apart by their SHA-256 hashes. **These proofs assume that two different parts never have the same hash.** That everything about a part goes into its hash is only tested.

They compare the package's answers with core/meaning.stet, which defines a formula's value in each world, and says that a world is kept unless it violates a condition somewhere in the formula.
- A sample's values are exactly the formula's values in the kept worlds, with 0 for any -0, and `excluded` is the number of the others.
- `sample_until` gives exactly what `sample` does for its kept and excluded worlds together, with the same seed. It stops at the world that makes up your number, unless it fails first.
- A decision's three counts are those of the first `drawn()` worlds. None is skipped, used twice or put in the wrong count, and no earlier stage would have settled the question.
- Given the seed, an input has the same value in a world whichever formula or question asks, and whatever other members its group has.
- For any quantity `x`, every value of `x.minus(x)` is zero. If `x` can be sampled and its values are finite, then `x.minus(x)` can be sampled too.
- Every value of `x.given(x.is_above(limit))` is above the limit.
- A question fails exactly when one of these is so:
  - One of its numbers is out of range.
  - One name is given to two different inputs, or to two different groups. The failure names such an input or group, and says which kind it is. It doesn't blame one just for being inside a group that has a conflict.
  - The formula or a condition is undefined in a kept world, and the failure names the first such world. Worlds after a question stops don't count.
  - `sample` keeps no worlds.
  - `sample_until` meets `patience` excluded worlds in a row, or draws as many worlds as an Int holds.

### Only tested
The first three are gaps in the proofs just above, since core/meaning.stet relies on the package's own code for them.
- **What each operation does,** such as `plus`, `is_below` or `choose`, and that each call builds the formula that you meant. Generated formulas, with every kind of input, some members and every operation, are put to all three questions and compared with a plain model.
- **The draws.** Inputs follow their distributions, and are independent from world to world, and of each other unless a group holds both. A seed's values stay the same from one version to the next, though a new Stet may change the last digits of `normal`, `roughly` and members.
- **How members move.** A member keeps its distribution, which is tried for every kind of input, out to the tails. Two inputs have the correlation of the innermost group that holds both, or its negative if just one is against its group. That's tried in generated nestings, against a plain model.
- **The risk of a wrong answer.** It rests on a known theorem (see core/evidence.stet). For some thresholds and risks, the tests work it out exactly over the default budget of 100,000 worlds, judged every 64, and over 400 worlds judged one by one. Up to 100 billion worlds, they check answers against known bounds on the evidence.
- That a histogram's bins are equally wide, and that a round edge such as 0.3 is exact, which is tried at every power of ten from 1e-300 to 1e300.
- That `round` gives the nearest decimal, and restores a decimal of up to 15 digits that was missed by a rounding error. Both are tried for every number of places, on values of all lengths.
- Which of an input's parameters are refused.
- That an integer operand doesn't compile. The types see to that, and test/operands.sh tries it on every operation.
- That a formula with no groups gets the answers that it did before there were groups, apart from the rules for zeros and round edges. That's tried on a few recorded ones.
- That a stage is 64 worlds, the defaults, and what failures' messages say.

Two things were only measured by hand: that excluded worlds take no memory, on a sample that excluded five billion, and that adding groups didn't slow down formulas that have none.

One rule is checked at run time: if you make or edit a `Decision` yourself, it panics if a count is negative, or they add up to more than an Int holds.
