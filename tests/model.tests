// Compares generated formulas with a plain model that works through one world at a time. They use
// every kind of input, in groups and out, and every operation, and are both sampled and asked as
// questions.

import uncertain { Answer, Decision, Event, Group, Quantity, TooRare }
import uncertain { chance, exactly, group, normal, one_of, roughly, triangular, uniform }

// This is two whole stages and part of a third.
const world_count = 150

// Generated formulas

type Input = listed | listed_too | even | peaked | bell | rough | member | nested_member
type Chance = coin | rare | member_chance

// How far back an operand is among the quantities, or the events, that have been built so far.
type Back = Int where 0 <= it <= 2

table Constant | value: F64 {
  zero         | 0.0
  minus_zero   | -0.0
  half         | 0.5
  two          | 2.0
  minus_one    | -1.0
  infinite     | F64.infinity()
}

type Number = earlier(Back) | input(Input) | constant(Constant)
type Test = earlier(Back) | chance(Chance)

type Unary = negated | abs | sqrt | exp | ln | floor | ceil | round | round_to_cents
type Binary = plus | minus | times | over | pow | min | max
type Comparison = below | above | at_most | at_least | exactly

type NumberLine =
  | unary(Unary, Number)
  | binary(Binary, Number, Number)
  | choose(Test, Number, Number)
  | given(Number, Test)

type TestLine =
  | compare(Comparison, Number, Number)
  | and_also(Test, Test)
  | or_else(Test, Test)
  | negated(Test)
  | given(Test, Test)

type Line = number(NumberLine) | test(TestLine)

fn back<T: Copy + Owned>(results: [T], distance: Back) -> T { results[results.size - 1 - distance] }

// The package's side

fn Input.quantity(self) -> Quantity {
  match self {
    :listed | :listed_too => one_of(@name, [-1, 0, 1, 2])  // These make ties and zeros common.
    :even => uniform(@name, -0.02, 3)
    :peaked => triangular(@name, 0, 1, 4)
    :bell => normal(@name, 1, 2)
    :rough => roughly(@name, 0.5, 5)
    :member => normal(@name, 1, 2, site().member())
    :nested_member => one_of(@name, [2, -1, 1, 0], steel().member(:against))
  }
}

fn Chance.event(self) -> Event {
  match self {
    :coin => chance(@name, 0.5)
    :rare => chance(@name, 0.1)
    :member_chance => chance(@name, 0.4, steel().member())
  }
}

fn site() -> Group { group("site", 0.3) }
fn steel() -> Group { group("steel", 0.8, inside: site()) }

type Built { quantities: List<Quantity>, events: List<Event> }

fn Built.new() -> Built {
  Built {
    quantities: [Input.even, :listed_too, :listed].map(input => input.quantity()),
    events: [Chance.coin, :rare, :coin].map(input => input.event()),
  }
}

fn Built.number(self, number: Number) -> Quantity {
  match number {
    :earlier(distance) => back(@quantities, distance)
    :input(input) => input.quantity()
    :constant(constant) => exactly(constant.value)
  }
}

fn Built.test(self, test: Test) -> Event {
  match test {
    :earlier(distance) => back(@events, distance)
    :chance(input) => input.event()
  }
}

fn Built.add(edit self, line: Line) {
  match line {
    :number(number) => @quantities.push(match number {
      :unary(operation, a) => operation.build(@number(a))
      :binary(operation, a, b) => operation.build(@number(a), @number(b))
      :choose(test, a, b) => @test(test).choose(@number(a), @number(b))
      :given(a, test) => @number(a).given(@test(test))
    })
    :test(test) => @events.push(match test {
      :compare(comparison, a, b) => comparison.build(@number(a), @number(b))
      :and_also(a, b) => @test(a).and_also(@test(b))
      :or_else(a, b) => @test(a).or_else(@test(b))
      :negated(a) => @test(a).negated()
      :given(a, condition) => @test(a).given(@test(condition))
    })
  }
}

fn Unary.build(self, a: Quantity) -> Quantity {
  match self {
    :negated => a.negated()
    :abs => a.abs()
    :sqrt => a.sqrt()
    :exp => a.exp()
    :ln => a.ln()
    :floor => a.floor()
    :ceil => a.ceil()
    :round => a.round()
    :round_to_cents => a.round(2)
  }
}

fn Binary.build(self, a: Quantity, b: Quantity) -> Quantity {
  match self {
    :plus => a.plus(b)
    :minus => a.minus(b)
    :times => a.times(b)
    :over => a.over(b)
    :pow => a.pow(b)
    :min => a.min(b)
    :max => a.max(b)
  }
}

fn Comparison.build(self, a: Quantity, b: Quantity) -> Event {
  match self {
    :below => a.is_below(b)
    :above => a.is_above(b)
    :at_most => a.is_at_most(b)
    :at_least => a.is_at_least(b)
    :exactly => a.is_exactly(b)
  }
}

// The model's side

// These are in order, so that `and` is the lesser of two and `or` is the greater.
const no = 0
const unknown = 1
const yes = 2

// A result in one world, and whether the conditions that it was built on all hold there.
data Outcome { value: F64, allowed: Int = yes }
data Checked { holds: Int, allowed: Int = yes }

// The inputs' values in one world, and the results there of the lines so far.
type World { inputs: List<F64>, chances: List<Int>, numbers: List<Outcome>, tests: List<Checked> }

// Finds an input's value in each world, as the one that a sample gains when it grows by a world.
fn values_by_world(input: Quantity, seed: Int) -> List<F64> {
  var values = List<F64>(), smaller = List<F64>()
  for count in 1..=world_count {
    larger = copy input.sample(count, seed).values
    var at = 0
    while at < smaller.size and smaller[at] == larger[at] { at += 1 }
    expect larger[at + 1..] == smaller[at..]
    values.push(larger[at])
    smaller = larger
  }

  values
}

fn worlds(seed: Int) -> List<World> {
  by_input = Input.all.map(input => values_by_world(input.quantity(), seed))
  by_chance = Chance.all.map(input => values_by_world(input.event().choose(1.0, 0.0), seed))
  List.filled_by(world_count, world => {
    inputs = by_input.map(values => values[world])
    chances = by_chance.map(values => if values[world] == 1.0 { yes } else { no })
    numbers = [Input.even, :listed_too, :listed].map(input => Outcome { value: inputs[Int(input)] })
    tests = [Chance.coin, :rare, :coin].map(input => Checked { holds: chances[Int(input)] })
    World { inputs, chances, numbers, tests }
  })
}

fn World.number(self, number: Number) -> Outcome {
  match number {
    :earlier(distance) => back(@numbers, distance)
    :input(input) => Outcome { value: @inputs[Int(input)] }
    :constant(constant) => Outcome { value: constant.value }
  }
}

fn World.test(self, test: Test) -> Checked {
  match test {
    :earlier(distance) => back(@tests, distance)
    :chance(input) => Checked { holds: @chances[Int(input)] }
  }
}

fn World.add(edit self, line: Line) {
  match line {
    :number(number) => @numbers.push(match number {
      :unary(operation, a) => Outcome { ..@number(a), value: operation.of(@number(a).value) }
      :binary(operation, a, b) => Outcome {
        value: operation.of(@number(a).value, @number(b).value),
        allowed: min(@number(a).allowed, @number(b).allowed),
      }
      :choose(test, a, b) => Outcome {
        value: [@number(b).value, F64.nan(), @number(a).value][@test(test).holds],
        allowed: min(@test(test).allowed, min(@number(a).allowed, @number(b).allowed)),
      }
      :given(a, test) => Outcome { ..@number(a), allowed: min(@number(a).allowed, @permits(test)) }
    })
    :test(test) => @tests.push(match test {
      :compare(comparison, a, b) => Checked {
        holds: comparison.of(@number(a).value, @number(b).value),
        allowed: min(@number(a).allowed, @number(b).allowed),
      }
      :and_also(a, b) => Checked {
        holds: min(@test(a).holds, @test(b).holds),
        allowed: min(@test(a).allowed, @test(b).allowed),
      }
      :or_else(a, b) => Checked {
        holds: max(@test(a).holds, @test(b).holds),
        allowed: min(@test(a).allowed, @test(b).allowed),
      }
      :negated(a) => Checked { ..@test(a), holds: yes - @test(a).holds }
      :given(a, condition) => Checked {
        ..@test(a),
        allowed: min(@test(a).allowed, @permits(condition)),
      }
    })
  }
}

fn World.permits(self, condition: Test) -> Int {
  min(@test(condition).holds, @test(condition).allowed)
}

fn Unary.of(self, a: F64) -> F64 {
  match self {
    :negated => -a
    :abs => a.abs()
    :sqrt => a.sqrt()
    :exp => a.exp()
    :ln => a.ln()
    :floor => a.floor()
    :ceil => a.ceil()
    :round => a.round()
    :round_to_cents if not a.is_finite() => a
    :round_to_cents => a.to_fixed(2).to_float() else panic("it was printed from a float")
  }
}

fn Binary.of(self, a: F64, b: F64) -> F64 {
  if a.is_nan() or b.is_nan() { return F64.nan() }

  match self {
    :plus => a + b
    :minus => a - b
    :times => a * b
    :over if b == 0.0 => a * F64.infinity()  // A zero has no sign, and 0 / 0 is undefined.
    :over => a / b
    :pow if a == 0.0 and b < 0.0 => F64.infinity()
    :pow => a.pow(b)
    :min => min(a, b)
    :max => max(a, b)
  }
}

fn Comparison.of(self, a: F64, b: F64) -> Int {
  if a.is_nan() or b.is_nan() { return unknown }

  holds = match self {
    :below => a < b
    :above => a > b
    :at_most => a <= b
    :at_least => a >= b
    :exactly => a == b
  }

  if holds { yes } else { no }
}

// The questions

fn check_sample(quantity: Quantity, outcomes: [Outcome], seed: Int) {
  kept = outcomes.filter(one => one.allowed != no)
  undefined = outcomes.find_where(
    one => one.allowed == unknown or (one.allowed == yes and one.value.is_nan())
  )
  if undefined is some(first) {
    expect quantity.sample(world_count, seed) fails :undefined_in_world(world) and world == first
  } else if kept.is_empty() {
    expect quantity.sample(world_count, seed) fails :all_excluded(world_count)
  } else {
    samples = quantity.sample(world_count, seed)
    expect samples.values == kept.map(one => one.value).sorted()
    expect samples.excluded == outcomes.count(one => one.allowed == no)
  }

  for (wanted, patience) in [(1, 1), (5, 70), (65, 6), (max(kept.size, 1), world_count)] {
    check_sample_until(quantity, outcomes, wanted, patience, seed)
  }
}

// This checks nothing if the sample would go on past the model's worlds.
fn check_sample_until(
  quantity: Quantity,
  outcomes: [Outcome],
  kept: Int,
  patience: Int,
  seed: Int,
) {
  var values = List<F64>(), last_kept = -1
  for at, one in outcomes {
    if one.allowed == no {
      if at - last_kept < patience { continue }

      expect quantity.sample_until(kept, seed, patience) fails :too_rare(rare)
        and rare == TooRare { kept: values.size, drawn: at + 1, patience }
      return
    }

    if one.allowed == unknown or one.value.is_nan() {
      expect quantity.sample_until(kept, seed, patience) fails :undefined_in_world(world)
        and world == at
      return
    }

    values.push(one.value)
    last_kept = at
    if values.size == kept {
      samples = quantity.sample_until(kept, seed, patience)
      expect samples.values == values.sorted()
      expect samples.excluded == outcomes[..at].count(earlier => earlier.allowed == no)
      return
    }
  }
}

// The question is settled once someone who bets on each kept world by what they've seen so far, at
// odds that are fair for the threshold, has multiplied their stake by 1 / risk.
fn check_decision(event: Event, outcomes: [Checked], threshold: F64, risk: F64, seed: Int) {
  var expected = Decision { answer: :undecided, happened: 0, did_not: 0, excluded: 0 }
  var wealth = 1.0
  for at, one in outcomes {
    kept = F64(expected.happened + expected.did_not)
    if one.allowed == no {
      expected.excluded += 1
    } else if one.allowed == unknown or one.holds == unknown {
      expect event.is_more_likely_than(
        threshold, risk, world_count, seed,
      ) fails :undefined_in_world(world) and world == at
      return
    } else if one.holds == yes {
      wealth *= (F64(expected.happened) + 0.5) / (kept + 1.0) / threshold
      expected.happened += 1
    } else {
      wealth *= (F64(expected.did_not) + 0.5) / (kept + 1.0) / (1.0 - threshold)
      expected.did_not += 1
    }

    if [64, 128, world_count].has(at + 1) and wealth >= 1.0 / risk {
      share = F64(expected.happened) / F64(expected.happened + expected.did_not)
      expected.answer = if share > threshold { Answer.yes } else { :no }
      break
    }
  }

  expect event.is_more_likely_than(threshold, risk, world_count, seed) == expected
}

// Builds the lines one by one, and asks about each.
fn check(lines: [Line], drawn: [World], seed: Int) {
  var built = Built.new(), model = copy drawn
  for line in lines {
    built.add(line)
    for edit world in model { world.add(line) }

    if line is :number(_) {
      check_sample(back(built.quantities, 0), model.map(world => back(world.numbers, 0)), seed)
      continue
    }

    (event, outcomes) = (back(built.events, 0), model.map(world => back(world.tests, 0)))
    for (threshold, risk) in [(0.15, 0.01), (0.35, 0.3), (0.5, 0.01), (0.9, 1e-6)] {
      check_decision(event, outcomes, threshold, risk, seed)
    }

    as_numbers = outcomes.map(one => {
      Outcome { value: [0.0, F64.nan(), 1.0][one.holds], allowed: one.allowed }
    })

    check_sample(event.choose(1.0, 0.0), as_numbers, seed)
  }
}

test "a formula has the model's values, counts, answers and failures" (
  lines: List<Line>,
  seed: Int,
) {
  check(lines, worlds(seed), seed)
}

// Generated lines could miss an operation, or a pair of operands that matters to it.
test "each operation agrees with the model on each kind of operand, defined or not" {
  drawn = worlds(0)
  root: Line = :number(:unary(:sqrt, :input(:listed)))  // This is undefined in some worlds.
  operands: List<Number> = [Number.earlier(0)]
    + Input.all.map(input => Number.input(input))
    + Constant.all.map(constant => Number.constant(constant))
  for a in operands {
    for operation in Unary.all { check([root, :number(:unary(operation, a))], drawn, 0) }
    for b in [
      Number.earlier(0),
      :input(:listed_too),
      :constant(:infinite),
      :constant(:minus_zero),
    ] {
      for operation in Binary.all { check([root, :number(:binary(operation, a, b))], drawn, 0) }
      for operation in Comparison.all { check([root, :test(:compare(operation, a, b))], drawn, 0) }
    }
  }
}
