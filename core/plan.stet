// Flattens a graph into steps, with one step for each distinct node.
//
// The terms that the claims use are in plan_terms.stet, and the lemmas are in plan_lemmas.stet.

part plan_terms, plan_lemmas

import ./graph {
  Fingerprint, Name, Node, Term, has_no_collision, height, is_operand, is_part, operand_is_part,
}
import ./meaning {
  are_made_alike, conflict, has_conflict, is_condition, is_conflict_in, is_same_place,
}
import ./problem { Problem }

// A step refers to its operands by their positions in the plan.
pub type Step = Term<Size>

pub type Plan {
  // Each step comes after its operands, so the last one is the whole formula.
  pub readonly steps: List<Step>,
  // The positions of the events that must all happen for a world to be kept.
  pub readonly conditions: List<Size>,
  // The node that each step was made from. Only proofs see this.
  pub readonly nodes: ProofOnly<List<Frozen<Node>>>,
}
  claim @nodes.size == @steps.size
  claim has_operands_first(@steps) and not @steps.is_empty()
  claim every condition in @conditions { condition < @steps.size }
  // No input or group is drawn twice.
  claim has_distinct_names(@steps)
  // No condition is forgotten or made up.
  claim every step in @steps {
    if step is :given(_, condition) { @conditions.has(condition) }
  }
  claim every condition in @conditions {
    any step in @steps { step is :given(_, at) and at == condition }
  }

pub fn Plan.new(root: Frozen<Node>) -> Plan fails Problem {
  claim if succeeds and has_no_collision(root) { is_flattening(result.steps, result.nodes, root) }
  claim if succeeds and has_no_collision(root) {
    every name: Name { not has_conflict(root, name) }
  }

  claim if fails problem {
    problem is :conflicting_inputs(_) | :conflicting_groups(_)
      and if has_no_collision(root) { is_conflict_in(problem, root) }
  }

  (steps, nodes) = flatten(root)
  if first_repeated_name(steps) is some(name) {
    prove if has_no_collision(root) { has_conflict(root, name) } by {
      first_repeat_is_conflict(steps, nodes, root, name)
    }

    match name {
      :input(text) => fail :conflicting_inputs(text)
      :group(text) => fail :conflicting_groups(text)
    }
  }

  plan = Plan { steps, conditions: steps.filter_map(condition_of), nodes }
  prove if has_no_collision(root) {
    every name: Name { not has_conflict(root, name) }
  } by {
    has_no_conflict(plan, root)
  }

  plan
}

// This keeps its own stack, since a total that's built in a loop is as deep as the loop is long.
fn flatten(root: Frozen<Node>) -> (List<Step>, ProofOnly<List<Frozen<Node>>>) {
  claim has_operands_first(result.0) and not result.0.is_empty() and result.1.size == result.0.size
  claim if has_no_collision(root) { is_flattening(result.0, result.1, root) }

  var steps = List<Step>(), positions = Map<Fingerprint, Size>()
  var nodes: ProofOnly<List<Frozen<Node>>> = proof_only([])
  var path: List<Frozen<Node>> = [root]
  while path.pop() is some(node) {
    invariant is_placed(steps, nodes, positions, root)
    invariant is_open(path, nodes, positions, root)

    // Each pass adds a step or goes deeper. The limit here is just that of any list, and it's the
    // invariants that say how far each can really go: one step for each distinct part.
    decreases (Size.largest() - steps.size, Size.largest() - path.size)

    operands = node.term.operands()
    if operands.first_where(operand => not positions.has(operand.fingerprint)) is some(missing) {
      prove is_operand(missing, node) and height(missing) < height(node)
      proof operand_is_part(missing, node, root)
      path.push(node)
      path.push(missing)
      continue
    }

    step = step_of(node, positions)
    prove every operand in operands { is_part(operand, root) } by {
      operand_is_part(operand, node, root)
    }

    prove if has_no_collision(root) { stands_for(step, node, nodes) }
    positions[node.fingerprint] = steps.size
    steps.push(step)
    nodes = proof_only(nodes + [node])
  }

  (steps, nodes)
}

// Returns the node's operation, with each operand replaced by the position of its step.
fn step_of(node: Frozen<Node>, positions: Map<Fingerprint, Size>) -> Step {
  proved require every operand in node.term.operands() { positions.has(operand.fingerprint) }

  match node.term {
    :constant(value) => :constant(value)
    :input(input) => :input(input)
    :group(group, a) => :group(group, positions[a.fingerprint])
    :member(input, direction, a) => :member(input, direction, positions[a.fingerprint])
    :unary(operation, a) => :unary(operation, positions[a.fingerprint])
    :binary(operation, a, b) =>
      :binary(operation, positions[a.fingerprint], positions[b.fingerprint])
    :branch(test, a, b) =>
      :branch(positions[test.fingerprint], positions[a.fingerprint], positions[b.fingerprint])
    :given(a, condition) => :given(positions[a.fingerprint], positions[condition.fingerprint])
  }
}

// Equal nodes share a step, so a name that's repeated was given to two different ones. A group
// comes before all that it holds, so the first such name is never one that differs only by its
// group's conflict.
fn first_repeated_name(steps: [Step]) -> Name? {
  claim if result is none { has_distinct_names(steps) }
  claim if result is some(name) { is_first_repeated(name, steps) }

  var names = Set<Name>()
  for at, step in steps {
    invariant has_distinct_names(steps[..at]) and are_names_of(names, steps, at)

    name = step.name() else continue
    if names.has(name) { return name }
    names.add(name)
  }

  none
}

fn condition_of(step: Step) -> Size? {
  if step is :given(_, condition) { condition } else { none }
}
