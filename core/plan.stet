// Flattens a graph into steps, with one step for each distinct node.

import ./graph {
  Fingerprint, Name, Node, Term, has_no_collision, height, is_operand, is_part, operand_is_part,
}
import ./meaning {
  are_made_alike, conflict, has_conflict, is_condition, is_conflict_in, is_same_place,
}
import ./problem { Problem }

// A step refers to its operands by their positions in the plan.
pub type Step = Term<Size>

pub type Plan {
  // Each step comes after its operands, so the last one is the whole formula.
  pub readonly steps: List<Step>,
  // The positions of the events that must all happen for a world to be kept.
  pub readonly conditions: List<Size>,
  // The node that each step was made from. Only proofs see this.
  pub readonly nodes: ProofOnly<List<Frozen<Node>>>,
}
  claim @nodes.size == @steps.size
  claim has_operands_first(@steps) and not @steps.is_empty()
  claim every condition in @conditions { condition < @steps.size }
  // No input or group is drawn twice.
  claim has_distinct_names(@steps)
  // No condition is forgotten or made up.
  claim every step in @steps {
    if step is :given(_, condition) { @conditions.has(condition) }
  }
  claim every condition in @conditions {
    any step in @steps { step is :given(_, at) and at == condition }
  }

pub fn Plan.new(root: Frozen<Node>) -> Plan fails Problem {
  claim if succeeds and has_no_collision(root) { is_flattening(result.steps, result.nodes, root) }
  claim if succeeds and has_no_collision(root) {
    every name: Name { not has_conflict(root, name) }
  }

  claim if fails problem {
    problem is :conflicting_inputs(_) | :conflicting_groups(_)
      and if has_no_collision(root) { is_conflict_in(problem, root) }
  }

  (steps, nodes) = flatten(root)
  if first_repeated_name(steps) is some(name) {
    prove if has_no_collision(root) { has_conflict(root, name) } by {
      first_repeat_is_conflict(steps, nodes, root, name)
    }

    match name {
      :input(text) => fail :conflicting_inputs(text)
      :group(text) => fail :conflicting_groups(text)
    }
  }

  plan = Plan { steps, conditions: steps.filter_map(condition_of), nodes }
  prove if has_no_collision(root) {
    every name: Name { not has_conflict(root, name) }
  } by {
    has_no_conflict(plan, root)
  }

  plan
}

// True if the nodes are distinct parts of the formula, the last is all of it, and each step is the
// same operation as its node, on the same operands.
pub spec fn is_flattening(steps: [Step], nodes: [Frozen<Node>], root: Frozen<Node>) -> Bool {
  nodes.size == steps.size
    and not nodes.is_empty()
    and identical(nodes[nodes.size - 1], root)
    and are_distinct(nodes)
    and every at, node in nodes { is_part(node, root) and stands_for(steps[at], node, nodes) }
}

pub spec fn stands_for(step: Step, node: Frozen<Node>, nodes: [Frozen<Node>]) -> Bool {
  match node.term {
    :constant(value) => step is :constant(same) and identical(same, value)
    :input(input) => step is :input(same) and identical(same, input)
    :group(group, a) => step is :group(same, i) and identical(same, group) and is_at(a, nodes, i)
    :member(input, direction, a) => step is :member(same, way, i)
      and identical(same, input)
      and way == direction
      and is_at(a, nodes, i)
    :unary(operation, a) => step is :unary(same, i) and same == operation and is_at(a, nodes, i)
    :binary(operation, a, b) => step is :binary(same, i, j)
      and same == operation
      and is_at(a, nodes, i)
      and is_at(b, nodes, j)
    :branch(test, a, b) => step is :branch(i, j, k)
      and is_at(test, nodes, i)
      and is_at(a, nodes, j)
      and is_at(b, nodes, k)
    :given(a, b) => step is :given(i, j) and is_at(a, nodes, i) and is_at(b, nodes, j)
  }
}

spec fn is_at(node: Frozen<Node>, nodes: [Frozen<Node>], at: Int) -> Bool {
  0 <= at < nodes.size and identical(nodes[at], node)
}

spec fn are_distinct(nodes: [Frozen<Node>]) -> Bool {
  every j in 0..nodes.size {
    every i in 0..j { nodes[i].fingerprint != nodes[j].fingerprint }
  }
}

fn condition_of(step: Step) -> Size? {
  if step is :given(_, condition) { condition } else { none }
}

// This keeps its own stack, since a total that's built in a loop is as deep as the loop is long.
fn flatten(root: Frozen<Node>) -> (List<Step>, ProofOnly<List<Frozen<Node>>>) {
  claim has_operands_first(result.0) and not result.0.is_empty() and result.1.size == result.0.size
  claim if has_no_collision(root) { is_flattening(result.0, result.1, root) }

  var steps = List<Step>(), positions = Map<Fingerprint, Size>()
  var nodes: ProofOnly<List<Frozen<Node>>> = proof_only([])
  var path: List<Frozen<Node>> = [root]
  while path.pop() is some(node) {
    invariant has_operands_first(steps) and nodes.size == steps.size
    invariant if path.is_empty() {
      is_at(root, nodes, nodes.size - 1)
    } else {
      identical(path[0], root)
    }

    invariant every fingerprint, at in positions {
      at < nodes.size and nodes[at].fingerprint == fingerprint
    }

    invariant every placed in nodes { is_part(placed, root) and positions.has(placed.fingerprint) }
    invariant every open in path { is_part(open, root) }

    // The path only leads down, so it's never longer than the formula is deep.
    invariant every j in 0..path.size {
      every i in 0..j { height(path[j]) < height(path[i]) }
    }

    invariant if has_no_collision(root) {
      are_distinct(nodes) and every open in path { not positions.has(open.fingerprint) }
    }

    invariant if has_no_collision(root) {
      every at, placed in nodes { stands_for(steps[at], placed, nodes) }
    }

    // Each pass adds a step or goes deeper. The limit here is just that of any list, and it's the
    // invariants that say how far each can really go: one step for each distinct part.
    decreases (Size.largest() - steps.size, Size.largest() - path.size)

    operands = node.term.operands()
    if operands.first_where(operand => not positions.has(operand.fingerprint)) is some(missing) {
      prove is_operand(missing, node) and height(missing) < height(node)
      proof operand_is_part(missing, node, root)
      path.push(node)
      path.push(missing)
      continue
    }

    step = step_of(node, positions)
    prove every operand in operands { is_part(operand, root) } by {
      operand_is_part(operand, node, root)
    }

    prove if has_no_collision(root) { stands_for(step, node, nodes) }
    positions[node.fingerprint] = steps.size
    steps.push(step)
    nodes = proof_only(nodes + [node])
  }

  (steps, nodes)
}

// Returns the node's operation, with each operand replaced by the position of its step.
fn step_of(node: Frozen<Node>, positions: Map<Fingerprint, Size>) -> Step {
  proved require every operand in node.term.operands() { positions.has(operand.fingerprint) }

  match node.term {
    :constant(value) => :constant(value)
    :input(input) => :input(input)
    :group(group, a) => :group(group, positions[a.fingerprint])
    :member(input, direction, a) => :member(input, direction, positions[a.fingerprint])
    :unary(operation, a) => :unary(operation, positions[a.fingerprint])
    :binary(operation, a, b) =>
      :binary(operation, positions[a.fingerprint], positions[b.fingerprint])
    :branch(test, a, b) =>
      :branch(positions[test.fingerprint], positions[a.fingerprint], positions[b.fingerprint])
    :given(a, condition) => :given(positions[a.fingerprint], positions[condition.fingerprint])
  }
}

// Equal nodes share a step, so a name that's repeated was given to two different ones. A group
// comes before all that it holds, so the first such name is never one that differs only by its
// group's conflict.
fn first_repeated_name(steps: [Step]) -> Name? {
  claim if result is none { has_distinct_names(steps) }
  claim if result is some(name) { is_first_repeated(name, steps) }

  var names = Set<Name>()
  for at, step in steps {
    invariant has_distinct_names(steps[..at])
    invariant every seen in steps[..at] {
      if seen.name() is some(known) { names.has(known) }
    }

    invariant every name in names {
      any i in 0..at { steps[i].name() == name }
    }

    name = step.name() else continue
    if names.has(name) { return name }
    names.add(name)
  }

  none
}

spec fn is_first_repeated(name: Name, steps: [Step]) -> Bool {
  any j in 0..steps.size {
    has_distinct_names(steps[..j])
      and steps[j].name() == name
      and any i in 0..j { steps[i].name() == name }
  }
}

spec fn has_distinct_names(steps: [Step]) -> Bool {
  every i in 0..steps.size {
    every j in 0..i {
      steps[i].name() is none or steps[i].name() != steps[j].name()
    }
  }
}

spec fn has_operands_first(steps: [Step]) -> Bool {
  every at, step in steps { reads_below(step, at) }
}

// True if all of the step's operands come before this position.
pub spec fn reads_below(step: Step, position: Int) -> Bool {
  match step {
    :constant(_) | :input(_) => true
    :group(_, a) | :member(_, _, a) | :unary(_, a) => a < position
    :binary(_, a, b) | :given(a, b) => a < position and b < position
    :branch(test, a, b) => test < position and a < position and b < position
  }
}

// A plan's conditions are exactly its formula's.
pub proof fn has_the_conditions(plan: Plan, root: Frozen<Node>) {
  require is_flattening(plan.steps, plan.nodes, root)

  claim every at in plan.conditions { is_condition(plan.nodes[at], root) }
  claim every event: Frozen<Node> {
    if is_condition(event, root) {
      any at in plan.conditions { identical(plan.nodes[at], event) }
    }
  }

  prove every part: Frozen<Node> {
    if is_part(part, root) {
      any node in plan.nodes { identical(node, part) }
    }
  } by {
    has_every_part(plan, root, plan.nodes.size - 1, part)
  }
}

proof fn first_repeat_is_conflict(
  steps: [Step],
  nodes: [Frozen<Node>],
  root: Frozen<Node>,
  name: Name,
) {
  require is_flattening(steps, nodes, root),
    has_operands_first(steps),
    is_first_repeated(name, steps)

  claim has_conflict(root, name)

  prove every j in 0..steps.size {
    every i in 0..j {
      if has_distinct_names(steps[..j]) and steps[i].name() == name and steps[j].name() == name {
        has_conflict(root, name)
      }
    }
  } by {
    repeat_is_conflict(steps, nodes, root, name, i, j)
  }
}

// Their groups come earlier, where one name means one node. So if these two were made alike, they'd
// have the same fingerprint.
proof fn repeat_is_conflict(
  steps: [Step],
  nodes: [Frozen<Node>],
  root: Frozen<Node>,
  name: Name,
  i: Int,
  j: Int,
) {
  require is_flattening(steps, nodes, root), has_operands_first(steps), 0 <= i < j < steps.size
  require has_distinct_names(steps[..j]), steps[i].name() == name, steps[j].name() == name

  claim has_conflict(root, name)

  prove stands_for(steps[i], nodes[i], nodes) and stands_for(steps[j], nodes[j], nodes)
  prove every a in 0..j {
    every b in 0..j {
      if is_same_place(nodes[a], nodes[b]) { identical(nodes[a], nodes[b]) }
    }
  }

  prove if are_made_alike(nodes[i], nodes[j]) { identical(nodes[i].term, nodes[j].term) }
}

proof fn has_no_conflict(plan: Plan, root: Frozen<Node>) {
  require is_flattening(plan.steps, plan.nodes, root)

  claim every name: Name { not has_conflict(root, name) }

  prove every part: Frozen<Node> {
    if is_part(part, root) {
      any node in plan.nodes { identical(node, part) }
    }
  } by {
    has_every_part(plan, root, plan.nodes.size - 1, part)
  }
}

proof fn has_every_part(plan: Plan, root: Frozen<Node>, at: Int, part: Frozen<Node>) {
  require is_flattening(plan.steps, plan.nodes, root), 0 <= at < plan.nodes.size
  decreases at

  claim if is_part(part, plan.nodes[at]) {
    any node in plan.nodes { identical(node, part) }
  }

  match plan.steps[at] {
    :constant(_) | :input(_) => {}
    :group(_, a) | :member(_, _, a) | :unary(_, a) => has_every_part(plan, root, a, part)
    :binary(_, a, b) | :given(a, b) => {
      has_every_part(plan, root, a, part)
      has_every_part(plan, root, b, part)
    }
    :branch(test, a, b) => {
      has_every_part(plan, root, test, part)
      has_every_part(plan, root, a, part)
      has_every_part(plan, root, b, part)
    }
  }
}
