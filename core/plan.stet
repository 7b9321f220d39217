// Flattens a graph into steps, with one step for each distinct node.

import ./graph { Fingerprint, Node, Term }
import ./problem { Problem }

// A step refers to its operands by their positions in the plan.
pub type Step = Term<Size>

pub type Plan {
  // Each step comes after its operands, so the last one is the whole formula.
  pub readonly steps: List<Step>,
  // The positions of the events that must all happen for a world to be kept.
  pub readonly conditions: List<Size>,
}
  claim is_in_order(@steps) and not @steps.is_empty()
  claim every condition in @conditions { condition < @steps.size }
  // No input is drawn twice.
  claim has_distinct_names(@steps)
  // No condition is forgotten.
  claim every step in @steps {
    if step is :given(_, condition) { @conditions.has(condition) }
  }

pub fn Plan.new(root: Frozen<Node>) -> Plan fails Problem {
  steps = flatten(root)
  if repeated_name(steps) is some(name) { fail :conflicting_inputs(name) }

  Plan { steps, conditions: steps.filter_map(condition_of) }
}

fn condition_of(step: Step) -> Size? {
  if step is :given(_, condition) { condition } else { none }
}

// This keeps its own stack, since a total that's built in a loop is as deep as the loop is long.
fn flatten(root: Frozen<Node>) -> List<Step> {
  claim is_in_order(result) and not result.is_empty()

  var steps = List<Step>(), positions = Map<Fingerprint, Size>()
  var pending: List<Frozen<Node>> = [root]
  while pending.pop() is some(node) {
    invariant is_in_order(steps) and not (steps.is_empty() and pending.is_empty())
    invariant every _, position in positions { position < steps.size }

    if positions.has(node.fingerprint) { continue }

    missing = node.term.operands().filter(operand => not positions.has(operand.fingerprint))
    if missing.is_empty() {
      positions[node.fingerprint] = steps.size
      steps.push(node.term.relinked(operand => {
        positions.get(operand.fingerprint) else panic("every operand has been placed")
      }))
    } else {
      pending.push(node)
      pending.append(missing)
    }
  }

  steps
}

// Equal inputs share a step, so a name that's repeated has two different distributions.
fn repeated_name(steps: [Step]) -> Text? {
  claim if result is none { has_distinct_names(steps) }

  var names = Set<Text>()
  for at, step in steps {
    invariant every seen in steps[..at] {
      if seen is :input(known) { names.has(known.name) }
    }

    :input(input) = step else continue
    if names.has(input.name) { return input.name }
    names.add(input.name)
  }

  none
}

spec fn has_distinct_names(steps: [Step]) -> Bool {
  every i in 0..steps.size {
    every j in 0..i {
      if steps[i] is :input(a) and steps[j] is :input(b) { a.name != b.name }
    }
  }
}

spec fn is_in_order(steps: [Step]) -> Bool {
  every at, step in steps { reads_below(step, at) }
}

// True if all of the step's operands come before this position.
pub spec fn reads_below(step: Step, position: Int) -> Bool {
  match step {
    :constant(_) | :input(_) => true
    :unary(_, a) => a < position
    :binary(_, a, b) | :given(a, b) => a < position and b < position
    :branch(test, a, b) => test < position and a < position and b < position
  }
}
