// Flattens a graph into steps, with one step for each distinct node.

import ./graph { Fingerprint, Node, Term }
import ./problem { Problem }

// A step refers to its operands by their positions in the plan.
pub type Step = Term<Size>

pub type Plan {
  // Each step comes after its operands, so the last one is the whole formula.
  pub readonly steps: List<Step>,
  // The positions of the events that must all happen for a world to be kept.
  pub readonly conditions: List<Size>,
}
  claim is_in_order(@steps) and not @steps.is_empty()
  claim every condition in @conditions { condition < @steps.size }
  // No input is drawn twice.
  claim has_distinct_names(@steps)
  // No condition is forgotten.
  claim every step in @steps {
    if step is :given(_, condition) { @conditions.has(condition) }
  }

pub fn Plan.new(root: Frozen<Node>) -> Plan fails Problem {
  steps = flatten(root)
  if repeated_name(steps) is some(name) { fail :conflicting_inputs(name) }

  Plan { steps, conditions: steps.filter_map(condition_of) }
}

fn condition_of(step: Step) -> Size? {
  if step is :given(_, condition) { condition } else { none }
}

// A node on the way down from the root, and how many of its operands have been looked at.
data Visit { node: Frozen<Node>, seen: Size = 0 }

// This keeps its own stack, since a total that's built in a loop is as deep as the loop is long.
fn flatten(root: Frozen<Node>) -> List<Step> {
  claim is_in_order(result) and not result.is_empty()
  claim terminates

  var steps = List<Step>(), positions = Map<Fingerprint, Size>()
  var path: List<Visit> = [Visit { node: root }]
  while path.pop() is some(Visit { node, seen }) {
    invariant is_in_order(steps) and not (steps.is_empty() and path.is_empty())
    invariant every _, position in positions { position < steps.size }
    invariant is_path(path, positions)
    decreases path.sum(visit => passes_left(visit.node, visit.seen))

    if node.term.operands().get(seen) is some(operand) {
      path.push(Visit { node, seen: seen + 1 })
      if not positions.has(operand.fingerprint) { path.push(Visit { node: operand }) }
      continue
    }

    prove if node.term.operands().get(0) is some(operand) { positions.has(operand.fingerprint) }
    prove if node.term.operands().get(1) is some(operand) { positions.has(operand.fingerprint) }
    prove if node.term.operands().get(2) is some(operand) { positions.has(operand.fingerprint) }
    step = step_of(node, positions)
    positions[node.fingerprint] = steps.size
    steps.push(step)
  }

  steps
}

// Returns the node's operation, with each operand replaced by the position of its step.
fn step_of(node: Frozen<Node>, positions: Map<Fingerprint, Size>) -> Step {
  proved require every operand in node.term.operands() { positions.has(operand.fingerprint) }

  match node.term {
    :constant(value) => :constant(value)
    :input(input) => :input(input)
    :unary(operation, a) => :unary(operation, positions[a.fingerprint])
    :binary(operation, a, b) =>
      :binary(operation, positions[a.fingerprint], positions[b.fingerprint])
    :branch(test, a, b) =>
      :branch(positions[test.fingerprint], positions[a.fingerprint], positions[b.fingerprint])
    :given(a, condition) => :given(positions[a.fingerprint], positions[condition.fingerprint])
  }
}

// True if every operand that's been looked at has a step, or else is the next node on the path.
spec fn is_path(path: [Visit], positions: Map<Fingerprint, Size>) -> Bool {
  every depth, visit in path {
    every at in 0..visit.seen {
      visit.node.term.operands().get(at) is some(operand)
        and if at == visit.seen - 1 and depth + 1 < path.size {
          identical(operand, path[depth + 1].node)
        } else {
          positions.has(operand.fingerprint)
        }
    }
  }
}

// How many more passes of the loop a visit would take if nothing were shared.
spec fn passes_left(node: Frozen<Node>, seen: Int) -> Int {
  decreases (height(node), 3 - seen)
  claim result >= 1

  operand = node.term.operands().get(seen) else return 1
  1 + passes_left(operand, 0) + passes_left(node, seen + 1)
}

spec fn height(node: Frozen<Node>) -> Int {
  claim result >= 0

  match node.term {
    :constant(_) | :input(_) => 0
    :unary(_, a) => 1 + height(a)
    :binary(_, a, b) | :given(a, b) => 1 + max(height(a), height(b))
    :branch(test, a, b) => 1 + max(height(test), max(height(a), height(b)))
  }
}

// Equal inputs share a step, so a name that's repeated has two different distributions.
fn repeated_name(steps: [Step]) -> Text? {
  claim if result is none { has_distinct_names(steps) }

  var names = Set<Text>()
  for at, step in steps {
    invariant every seen in steps[..at] {
      if seen is :input(known) { names.has(known.name) }
    }

    :input(input) = step else continue
    if names.has(input.name) { return input.name }
    names.add(input.name)
  }

  none
}

spec fn has_distinct_names(steps: [Step]) -> Bool {
  every i in 0..steps.size {
    every j in 0..i {
      if steps[i] is :input(a) and steps[j] is :input(b) { a.name != b.name }
    }
  }
}

spec fn is_in_order(steps: [Step]) -> Bool {
  every at, step in steps { reads_below(step, at) }
}

// True if all of the step's operands come before this position.
pub spec fn reads_below(step: Step, position: Int) -> Bool {
  match step {
    :constant(_) | :input(_) => true
    :unary(_, a) => a < position
    :binary(_, a, b) | :given(a, b) => a < position and b < position
    :branch(test, a, b) => test < position and a < position and b < position
  }
}
