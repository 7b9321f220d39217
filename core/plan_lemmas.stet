// Why a plan has exactly its formula's conditions, and finds exactly its conflicts.

part of plan

// A plan's conditions are exactly its formula's.
pub proof fn has_the_conditions(plan: Plan, root: Frozen<Node>) {
  require is_flattening(plan.steps, plan.nodes, root)

  claim every at in plan.conditions { is_condition(plan.nodes[at], root) }
  claim every event: Frozen<Node> {
    if is_condition(event, root) {
      any at in plan.conditions { identical(plan.nodes[at], event) }
    }
  }

  has_every_part(plan, root)
}

proof fn first_repeat_is_conflict(
  steps: [Step],
  nodes: [Frozen<Node>],
  root: Frozen<Node>,
  name: Name,
) {
  require is_flattening(steps, nodes, root),
    has_operands_first(steps),
    is_first_repeated(name, steps)

  claim has_conflict(root, name)

  prove every j in 0..steps.size {
    every i in 0..j {
      if has_distinct_names(steps[..j]) and steps[i].name() == name and steps[j].name() == name {
        has_conflict(root, name)
      }
    }
  } by {
    repeat_is_conflict(steps, nodes, root, name, i, j)
  }
}

// Their groups come earlier, where one name means one node. So if these two were made alike, they'd
// have the same fingerprint.
proof fn repeat_is_conflict(
  steps: [Step],
  nodes: [Frozen<Node>],
  root: Frozen<Node>,
  name: Name,
  i: Int,
  j: Int,
) {
  require is_flattening(steps, nodes, root), has_operands_first(steps), 0 <= i < j < steps.size
  require has_distinct_names(steps[..j]), steps[i].name() == name, steps[j].name() == name

  claim has_conflict(root, name)

  prove stands_for(steps[i], nodes[i], nodes) and stands_for(steps[j], nodes[j], nodes)
  prove every a in 0..j {
    every b in 0..j {
      if is_same_place(nodes[a], nodes[b]) { identical(nodes[a], nodes[b]) }
    }
  }

  prove if are_made_alike(nodes[i], nodes[j]) { identical(nodes[i].term, nodes[j].term) }
}

proof fn has_no_conflict(plan: Plan, root: Frozen<Node>) {
  require is_flattening(plan.steps, plan.nodes, root)

  claim every name: Name { not has_conflict(root, name) }

  has_every_part(plan, root)
}

// No part of the formula is left without a step.
proof fn has_every_part(plan: Plan, root: Frozen<Node>) {
  require is_flattening(plan.steps, plan.nodes, root)

  claim every part: Frozen<Node> {
    if is_part(part, root) {
      any node in plan.nodes { identical(node, part) }
    }
  } by {
    has_part_below(plan, root, plan.nodes.size - 1, part)
  }
}

proof fn has_part_below(plan: Plan, root: Frozen<Node>, at: Int, part: Frozen<Node>) {
  require is_flattening(plan.steps, plan.nodes, root), 0 <= at < plan.nodes.size
  decreases at

  claim if is_part(part, plan.nodes[at]) {
    any node in plan.nodes { identical(node, part) }
  }

  match plan.steps[at] {
    :constant(_) | :input(_) => {}
    :group(_, a) | :member(_, _, a) | :unary(_, a) => has_part_below(plan, root, a, part)
    :binary(_, a, b) | :given(a, b) => {
      has_part_below(plan, root, a, part)
      has_part_below(plan, root, b, part)
    }
    :branch(test, a, b) => {
      has_part_below(plan, root, test, part)
      has_part_below(plan, root, a, part)
      has_part_below(plan, root, b, part)
    }
  }
}
