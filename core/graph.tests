// The proofs assume that different parts have different fingerprints. That takes a strong hash, and
// also that everything about a node goes into it, which is what's tested here.

fn leaves() -> List<Frozen<Node>> {
  var all = [0.0, -0.0, 1.0, 1.0 + F64.epsilon(), F64.nan()].map(value => node(:constant(value)))
  for name in ["", "x", "x;", "y"] {
    for values in [[0.0, 0.0], [0.0, -0.0], [-0.0, 0.0]] {
      all.push(node(:input(Frozen.of(Input(name, :one_of(values))))))
    }

    all.push(node(:input(Frozen.of(Input(name, :one_of([0.0]))))))
    all.push(node(:input(Frozen.of(Input(name, :chance(0.0))))))
  }

  // This name has the same bytes as a second value would.
  all + [node(:input(Frozen.of(Input("\0".repeat(8), :one_of([0.0])))))]
}

// Returns every operation on these operands.
fn built_on(operands: [Frozen<Node>]) -> List<Frozen<Node>> {
  var all = List<Frozen<Node>>()
  for a in operands {
    for operation in Unary.all { all.push(node(:unary(operation, a))) }
    for name in ["", "x", "x;"] {
      for number in [0.0, 5e-324, 0.5] {
        all.push(node(:group(Frozen.of(GroupDefinition(name, number, 0)), a)))
        for direction in Direction.all {
          all.push(node(:member(Frozen.of(Input(name, :chance(number))), direction, a)))
        }
      }
    }

    for b in operands {
      for operation in Binary.all { all.push(node(:binary(operation, a, b))) }
      all.push(node(:given(a, b)))
      for c in operands { all.push(node(:branch(a, b, c))) }
    }
  }

  all
}

test "nodes that differ in any way have different fingerprints" {
  shallow = leaves() + built_on(leaves())
  deeper = built_on(built_on(leaves()[..1]))
  expect Set.of((shallow + deeper).map(one => one.fingerprint)).size == shallow.size + deeper.size
}
