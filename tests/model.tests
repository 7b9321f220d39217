// Compares generated formulas with a plain model that works through one world at a time.

import uncertain { Event, Quantity, one_of }

const world_count = 150
const input_values: List<F64> = [-1, 0, 1, 2]

// How far back an operand is among the results so far, which start as the three inputs.
type Back = Int where 0 <= it <= 2

type Check =
  | below(Back, Back)
  | differs(Back, Back)
  | between(Back, Back, Back)
  | outside(Back, Back, Back)

type Line =
  | plus(Back, Back)
  | minus(Back, Back)
  | times(Back, Back)
  | over(Back, Back)
  | root(Back)
  | choose(Check, Back, Back)
  | given(Back, Check)

fn back<T: Copy + Owned>(results: [T], distance: Back) -> T { results[results.size - 1 - distance] }

fn inputs() -> List<Quantity> { ["a", "b", "c"].map(name => one_of(name, input_values)) }

fn event(check: Check, parts: [Quantity]) -> Event {
  match check {
    :below(a, b) => back(parts, a).is_below(back(parts, b))
    :differs(a, b) => back(parts, a).is_exactly(back(parts, b)).negated()
    :between(a, low, high) => {
      x = back(parts, a)
      x.is_at_least(back(parts, low)).and_also(x.is_at_most(back(parts, high)))
    }
    :outside(a, low, high) => {
      x = back(parts, a)
      x.is_below(back(parts, low)).or_else(x.is_above(back(parts, high)))
    }
  }
}

fn formula(lines: [Line]) -> Quantity {
  var parts = inputs()
  for line in lines {
    parts.push(match line {
      :plus(a, b) => back(parts, a).plus(back(parts, b))
      :minus(a, b) => back(parts, a).minus(back(parts, b))
      :times(a, b) => back(parts, a).times(back(parts, b))
      :over(a, b) => back(parts, a).over(back(parts, b))
      :root(a) => back(parts, a).sqrt()
      :choose(check, a, b) => event(check, parts).choose(back(parts, a), back(parts, b))
      :given(a, check) => back(parts, a).given(event(check, parts))
    })
  }

  back(parts, 0)
}

// Finds the inputs' values in each world, by sampling a number that has them as its digits.
fn worlds(seed: Int) -> List<List<F64>> {
  [a, b, c] = inputs().map(input => input.plus(1)) else panic("there are three")
  codes = a.times(100).plus(b.times(10)).plus(c).sample(world_count, seed).values
  codes.map(code => [100.0, 10.0, 1.0].map(place => (code / place).floor().floor_mod(10) - 1.0))
}

// These are in order, so that `and` is the lesser of two and `or` is the greater.
const no = 0
const unknown = 1
const yes = 2

// A result in one world, and whether the conditions that it was built on all hold there.
data Outcome { value: F64, allowed: Int }
data Checked { holds: Int, allowed: Int }

fn compared(a: Outcome, b: Outcome, compare: fn(F64, F64) -> Bool) -> Checked {
  allowed = min(a.allowed, b.allowed)
  if a.value.is_nan() or b.value.is_nan() { return Checked { holds: unknown, allowed } }

  Checked { holds: if compare(a.value, b.value) { yes } else { no }, allowed }
}

fn checked(check: Check, done: [Outcome]) -> Checked {
  match check {
    :below(a, b) => compared(back(done, a), back(done, b), (x, y) => x < y)
    :differs(a, b) => compared(back(done, a), back(done, b), (x, y) => x != y)
    :between(a, low, high) => {
      left = compared(back(done, a), back(done, low), (x, y) => x >= y)
      right = compared(back(done, a), back(done, high), (x, y) => x <= y)
      Checked { holds: min(left.holds, right.holds), allowed: min(left.allowed, right.allowed) }
    }
    :outside(a, low, high) => {
      left = compared(back(done, a), back(done, low), (x, y) => x < y)
      right = compared(back(done, a), back(done, high), (x, y) => x > y)
      Checked { holds: max(left.holds, right.holds), allowed: min(left.allowed, right.allowed) }
    }
  }
}

fn combined(a: Outcome, b: Outcome, combine: fn(F64, F64) -> F64) -> Outcome {
  Outcome { value: combine(a.value, b.value), allowed: min(a.allowed, b.allowed) }
}

fn outcome(lines: [Line], world: [F64]) -> Outcome {
  var done = world.map(value => Outcome { value, allowed: yes })
  for line in lines {
    done.push(match line {
      :plus(a, b) => combined(back(done, a), back(done, b), (x, y) => x + y)
      :minus(a, b) => combined(back(done, a), back(done, b), (x, y) => x - y)
      :times(a, b) => combined(back(done, a), back(done, b), (x, y) => x * y)
      :over(a, b) => combined(back(done, a), back(done, b), (x, y) => x / y)
      :root(a) => Outcome { ..back(done, a), value: back(done, a).value.sqrt() }
      :choose(check, a, b) => {
        (choice, if_so, if_not) = (checked(check, done), back(done, a), back(done, b))
        value = [if_not.value, F64.nan(), if_so.value][choice.holds]
        Outcome { value, allowed: min(choice.allowed, min(if_so.allowed, if_not.allowed)) }
      }
      :given(a, check) => {
        (inner, condition) = (back(done, a), checked(check, done))
        Outcome { ..inner, allowed: min(inner.allowed, min(condition.allowed, condition.holds)) }
      }
    })
  }

  back(done, 0)
}

test "a formula has the model's values, exclusions and failures" (lines: List<Line>, seed: Int) {
  drawn = worlds(seed)
  for size in 0..=lines.size {
    outcomes = drawn.map(world => outcome(lines[..size], world))
    kept = outcomes.filter(one => one.allowed != no)
    quantity = formula(lines[..size])
    if kept.is_empty() {
      expect quantity.sample(world_count, seed) fails :all_excluded(world_count)
    } else if kept.any(one => one.allowed == unknown or one.value.is_nan()) {
      expect quantity.sample(world_count, seed) fails :undefined_in_world(_)
    } else {
      samples = quantity.sample(world_count, seed)
      expect samples.values == kept.map(one => one.value).sorted()
      expect samples.excluded == outcomes.count(one => one.allowed == no)
    }
  }
}
