// The terms that plan.stet's claims and invariants use.

part of plan

// True if the nodes are distinct parts of the formula, the last is all of it, and each step is the
// same operation as its node, on the same operands.
pub spec fn is_flattening(steps: [Step], nodes: [Frozen<Node>], root: Frozen<Node>) -> Bool {
  nodes.size == steps.size
    and not nodes.is_empty()
    and identical(nodes[nodes.size - 1], root)
    and are_distinct(nodes)
    and every at, node in nodes { is_part(node, root) and stands_for(steps[at], node, nodes) }
}

pub spec fn stands_for(step: Step, node: Frozen<Node>, nodes: [Frozen<Node>]) -> Bool {
  match node.term {
    :constant(value) => step is :constant(same) and identical(same, value)
    :input(input) => step is :input(same) and identical(same, input)
    :group(group, a) => step is :group(same, i) and identical(same, group) and is_at(a, nodes, i)
    :member(input, direction, a) => step is :member(same, way, i)
      and identical(same, input)
      and way == direction
      and is_at(a, nodes, i)
    :unary(operation, a) => step is :unary(same, i) and same == operation and is_at(a, nodes, i)
    :binary(operation, a, b) => step is :binary(same, i, j)
      and same == operation
      and is_at(a, nodes, i)
      and is_at(b, nodes, j)
    :branch(test, a, b) => step is :branch(i, j, k)
      and is_at(test, nodes, i)
      and is_at(a, nodes, j)
      and is_at(b, nodes, k)
    :given(a, b) => step is :given(i, j) and is_at(a, nodes, i) and is_at(b, nodes, j)
  }
}

spec fn is_at(node: Frozen<Node>, nodes: [Frozen<Node>], at: Int) -> Bool {
  0 <= at < nodes.size and identical(nodes[at], node)
}

spec fn are_distinct(nodes: [Frozen<Node>]) -> Bool {
  every j in 0..nodes.size {
    every i in 0..j { nodes[i].fingerprint != nodes[j].fingerprint }
  }
}

spec fn is_first_repeated(name: Name, steps: [Step]) -> Bool {
  any j in 0..steps.size {
    has_distinct_names(steps[..j])
      and steps[j].name() == name
      and any i in 0..j { steps[i].name() == name }
  }
}

spec fn has_distinct_names(steps: [Step]) -> Bool {
  every i in 0..steps.size {
    every j in 0..i {
      steps[i].name() is none or steps[i].name() != steps[j].name()
    }
  }
}

spec fn has_operands_first(steps: [Step]) -> Bool {
  every at, step in steps { reads_below(step, at) }
}

// True if all of the step's operands come before this position.
pub spec fn reads_below(step: Step, position: Int) -> Bool {
  match step {
    :constant(_) | :input(_) => true
    :group(_, a) | :member(_, _, a) | :unary(_, a) => a < position
    :binary(_, a, b) | :given(a, b) => a < position and b < position
    :branch(test, a, b) => test < position and a < position and b < position
  }
}

// What the loops keep true

// True if each step so far stands for its own part of the formula, and `positions` finds just
// those.
spec fn is_placed(
  steps: [Step],
  nodes: [Frozen<Node>],
  positions: Map<Fingerprint, Size>,
  root: Frozen<Node>,
) -> Bool {
  has_operands_first(steps)
    and nodes.size == steps.size
    and (every fingerprint, at in positions {
      at < nodes.size and nodes[at].fingerprint == fingerprint
    })
    and (every placed in nodes { is_part(placed, root) and positions.has(placed.fingerprint) })
    and if has_no_collision(root) {
      are_distinct(nodes) and every at, placed in nodes { stands_for(steps[at], placed, nodes) }
    }
}

// True if the path runs from the root through parts that have no step yet, or is empty because the
// root has the last step. It only leads down, so it's never longer than the formula is deep.
spec fn is_open(
  path: [Frozen<Node>],
  nodes: [Frozen<Node>],
  positions: Map<Fingerprint, Size>,
  root: Frozen<Node>,
) -> Bool {
  (if path.is_empty() { is_at(root, nodes, nodes.size - 1) } else { identical(path[0], root) })
    and (every open in path { is_part(open, root) })
    and (every j in 0..path.size {
      every i in 0..j { height(path[j]) < height(path[i]) }
    })
    and if has_no_collision(root) {
      every open in path { not positions.has(open.fingerprint) }
    }
}

// True if these are exactly the names of the first `count` steps.
spec fn are_names_of(names: Set<Name>, steps: [Step], count: Int) -> Bool {
  require 0 <= count <= steps.size

  (every seen in steps[..count] {
    if seen.name() is some(known) { names.has(known) }
  })
    and every name in names {
      any i in 0..count { steps[i].name() == name }
    }
}
