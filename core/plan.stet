// Flattens a graph into steps, with one step for each distinct node.

import ./graph { Fingerprint, Node, Term }
import ./problem { Problem }

// A step refers to its operands by their positions in the plan.
pub type Step = Term<Size>

pub type Plan {
  // Each step comes after its operands, so the last one is the whole formula.
  pub readonly steps: List<Step>,
  // The positions of the events that must all happen for a world to be kept.
  pub readonly conditions: List<Size>,
}

pub fn Plan.new(root: Frozen<Node>) -> Plan fails Problem {
  steps = flatten(root)
  if repeated_name(steps) is some(name) { fail :conflicting_inputs(name) }

  Plan { steps, conditions: steps.filter_map(condition_of) }
}

fn condition_of(step: Step) -> Size? {
  if step is :given(_, condition) { condition } else { none }
}

// This keeps its own stack, since a total that's built in a loop is as deep as the loop is long.
fn flatten(root: Frozen<Node>) -> List<Step> {
  var steps = List<Step>(), positions = Map<Fingerprint, Size>()
  var pending: List<Frozen<Node>> = [root]
  while pending.pop() is some(node) {
    if positions.has(node.fingerprint) { continue }

    missing = node.term.operands().filter(operand => not positions.has(operand.fingerprint))
    if missing.is_empty() {
      positions[node.fingerprint] = steps.size
      steps.push(node.term.relinked(operand => {
        positions.get(operand.fingerprint) else panic("every operand has been placed")
      }))
    } else {
      pending.push(node)
      pending.append(missing)
    }
  }

  steps
}

// Equal inputs share a step, so a name that's repeated has two different distributions.
fn repeated_name(steps: [Step]) -> Text? {
  var names = Set<Text>()
  for step in steps {
    :input(input) = step else continue
    if names.has(input.name) { return input.name }
    names.add(input.name)
  }

  none
}
