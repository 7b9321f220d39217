// The expression graph. A node never changes, and is shared by all the formulas that use it.

import sha256 { Sha256 }
import ./group { Direction, GroupDefinition }
import ./input { Input }
import ./operation { Binary, Unary }
import ./seeds

// One operation, which refers to each of its operands by a Link.
pub type Term<Link: Owned> =
  | constant(F64)
  | input(Frozen<Input>)
  // A group, and the one around it or else `no_group()`. Its value is the part of their scores that
  // all of its members share.
  | group(Frozen<GroupDefinition>, Link)
  | member(Frozen<Input>, Direction, Link)  // An input that's in a group, and that group.
  | unary(Unary, Link)
  | binary(Binary, Link, Link)
  | branch(Link, Link, Link)  // An event, the value if it happens, and the value if it doesn't.
  | given(Link, Link)         // A value, and an event that a world needs in order to be kept.

// What an input or a group is known by. One of each may have the same text.
pub type Name = input(Text) | group(Text)

// A hash of a node and of all that's below it. Values have no addresses to compare, so this is how
// a shared node is recognized without walking it again. A collision would give a wrong answer,
// which is why the hash is a strong one.
pub type Fingerprint = [u8; 32]

pub type Node { pub readonly term: Term<Frozen<Node>>, pub readonly fingerprint: Fingerprint }
  claim known_fingerprint(@term) == @fingerprint

pub fn node(take term: Term<Frozen<Node>>) -> Frozen<Node> {
  claim identical(result.term, term)

  fingerprint = fingerprint_of(term)
  Frozen.of(Node { term, fingerprint })
}

// Stands for what's around an outermost group. A constant has a correlation of 0, and this one adds
// nothing to a score, so an outermost group is drawn just as any other is.
pub fn no_group() -> Frozen<Node> { node(:constant(0.0)) }

// To a proof this is none if the hashing runs out of memory, so a claim needn't assume otherwise.
fn known_fingerprint(term: Term<Frozen<Node>>) -> Fingerprint? { fingerprint_of(term) }

fn fingerprint_of(term: Term<Frozen<Node>>) -> Fingerprint {
  var hash = Sha256.new()
  match term {
    :constant(value) => hash.add("constant {value.bits()};")
    :input(input) => add_input(edit hash, input)
    :member(input, direction, _) => {
      hash.add("member {direction.name};")
      add_input(edit hash, input)
    }
    :group(group, _) => {
      hash.add("group {group.correlation.bits()};")
      hash.add(group.name)
    }
    :unary(operation, _) => hash.add("unary {operation.name};")
    :binary(operation, _, _) => hash.add("binary {operation.name};")
    :branch(_, _, _) => hash.add("branch;")
    :given(_, _) => hash.add("given;")
  }

  for operand in term.operands() { hash.add(operand.fingerprint) }

  hash.digest()
}

fn add_input(edit hash: Sha256, input: Input) {
  // This hashes bits and not text, in which 0 and -0 look the same.
  (kind, parameters) = input.distribution.definition()
  hash.add("input {kind} {parameters.size};")
  for parameter in parameters { hash.add(parameter.bits().le_bytes()) }
  hash.add(input.name)
}

pub fn Term.operands<Link: Owned + Copy>(self) -> List<Link> {
  match self {
    :constant(_) | :input(_) => []
    :group(_, a) | :member(_, _, a) | :unary(_, a) => [a]
    :binary(_, a, b) | :given(a, b) => [a, b]
    :branch(test, a, b) => [test, a, b]
  }
}

pub fn Term.name(self) -> Name? {
  match self {
    :input(input) | :member(input, _, _) => Name.input(input.name)
    :group(group, _) => Name.group(group.name)
    :constant(_) | :unary(_, _) | :binary(_, _, _) | :branch(_, _, _) | :given(_, _) => none
  }
}

// The correlation within a group. Outside of any, it's 0.
pub fn Term.correlation(self) -> F64 {
  if self is :group(group, _) { group.correlation } else { 0.0 }
}

// The seed of the random numbers that this operation draws, if it draws any.
pub fn Term.own_seed(self, seed: Int) -> u64 {
  match self {
    :input(input) | :member(input, _, _) => seeds.of_input(input.name, seed)
    :group(group, _) => seeds.of_group(group.name, seed)
    :constant(_) | :unary(_, _) | :binary(_, _, _) | :branch(_, _, _) | :given(_, _) => 0
  }
}

// True if a node is the formula itself, or is anywhere below it.
pub spec fn is_part(part: Frozen<Node>, formula: Frozen<Node>) -> Bool {
  identical(part, formula) or match formula.term {
    :constant(_) | :input(_) => false
    :group(_, a) | :member(_, _, a) | :unary(_, a) => is_part(part, a)
    :binary(_, a, b) | :given(a, b) => is_part(part, a) or is_part(part, b)
    :branch(test, a, b) => is_part(part, test) or is_part(part, a) or is_part(part, b)
  }
}

// True if the formula's different parts have different fingerprints. No proof can show that of a
// hash, so the claims about what a formula means assume it.
pub spec fn has_no_collision(formula: Frozen<Node>) -> Bool {
  every a: Frozen<Node> {
    every b: Frozen<Node> {
      if is_part(a, formula) and is_part(b, formula) and a.fingerprint == b.fingerprint {
        identical(a, b)
      }
    }
  }
}

pub spec fn height(formula: Frozen<Node>) -> Int {
  claim result >= 0

  match formula.term {
    :constant(_) | :input(_) => 0
    :group(_, a) | :member(_, _, a) | :unary(_, a) => 1 + height(a)
    :binary(_, a, b) | :given(a, b) => 1 + max(height(a), height(b))
    :branch(test, a, b) => 1 + max(height(test), max(height(a), height(b)))
  }
}

pub proof fn operand_is_part(operand: Frozen<Node>, part: Frozen<Node>, formula: Frozen<Node>) {
  require is_part(part, formula) and is_operand(operand, part)

  claim is_part(operand, formula)
}

pub spec fn is_operand(operand: Frozen<Node>, of: Frozen<Node>) -> Bool {
  match of.term {
    :constant(_) | :input(_) => false
    :group(_, a) | :member(_, _, a) | :unary(_, a) => identical(operand, a)
    :binary(_, a, b) | :given(a, b) => identical(operand, a) or identical(operand, b)
    :branch(test, a, b) =>
      identical(operand, test) or identical(operand, a) or identical(operand, b)
  }
}
