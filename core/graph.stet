// The expression graph. A node never changes, and is shared by all the formulas that use it.

import sha256 { Sha256 }
import ./input { Input }
import ./operation { Binary, Unary }

// One operation, which refers to each of its operands by a Link.
pub type Term<Link: Owned> =
  | constant(F64)
  | input(Frozen<Input>)
  | unary(Unary, Link)
  | binary(Binary, Link, Link)
  | branch(Link, Link, Link)  // An event, the value if it happens, and the value if it doesn't.
  | given(Link, Link)         // A value, and an event that a world needs in order to be kept.

// A hash of a node and of all that's below it. Values have no addresses to compare, so this is how
// a shared node is recognized without walking it again. A collision would give a wrong answer,
// which is why the hash is a strong one.
pub type Fingerprint = [u8; 32]

pub type Node { pub readonly term: Term<Frozen<Node>>, pub readonly fingerprint: Fingerprint }

pub fn node(take term: Term<Frozen<Node>>) -> Frozen<Node> {
  var hash = Sha256.new()
  match term {
    :constant(value) => hash.add("constant {value.bits()};")
    :input(input) => {
      // This hashes bits and not text, in which 0 and -0 look the same.
      (kind, parameters) = input.distribution.definition()
      hash.add("input {kind} {parameters.size};")
      for parameter in parameters { hash.add(parameter.bits().le_bytes()) }
      hash.add(input.name)
    }
    :unary(operation, _) => hash.add("unary {operation.name};")
    :binary(operation, _, _) => hash.add("binary {operation.name};")
    :branch(_, _, _) => hash.add("branch;")
    :given(_, _) => hash.add("given;")
  }

  for operand in term.operands() { hash.add(operand.fingerprint) }

  Frozen.of(Node { term, fingerprint: hash.digest() })
}

pub fn Term.operands<Link: Owned + Copy>(self) -> List<Link> {
  match self {
    :constant(_) | :input(_) => []
    :unary(_, a) => [a]
    :binary(_, a, b) | :given(a, b) => [a, b]
    :branch(test, a, b) => [test, a, b]
  }
}
