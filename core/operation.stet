// What each operation does to its operands' values in one world.
//
// A NaN stands for a value that's undefined, as 0 / 0 is. Infinities are ordinary values. An
// event's value is 1 if it happens and 0 if it doesn't, and it can be undefined too.
//
// A zero has no sign, and the law at the end proves that no operation can show one. It would slow
// all arithmetic down to clear it from every operand. So it's cleared from a divisor and from a
// power's base, where it would show, as in 1 / -0. It's also cleared for `exp`, `ln` and a power's
// exponent, where it wouldn't, only because the prover can't see into those.

import ./floats { exact_limit, with_plain_zero }

pub type Unary = negate | abs | sqrt | exp | ln | floor | ceil | opposite

pub type Binary =
  | add
  | subtract
  | multiply
  | divide
  | power
  | min
  | max
  | round  // The second operand is a power of ten, such as 100 for two decimal places.
  | less
  | at_most
  | equal
  | both
  | either

pub inline fn Unary.apply(self, a: F64) -> F64 {
  match self {
    :negate => -a
    :abs => a.abs()
    :sqrt => a.sqrt()
    :exp => with_plain_zero(a).exp()
    :ln => with_plain_zero(a).ln()
    :floor => a.floor()
    :ceil => a.ceil()
    :opposite => 1.0 - a
  }
}

pub inline fn Binary.apply(self, a: F64, b: F64) -> F64 {
  claim if self == :subtract and a.is_finite() and a == b { result == 0.0 }

  match self {
    :add => a + b
    :subtract => a - b
    :multiply => a * b
    :divide => a / with_plain_zero(b)
    // By itself, pow turns NaN^0 and 1^NaN into 1.
    :power => if_defined(a, b, with_plain_zero(a).pow(with_plain_zero(b)))
    :min => min(a, b)
    :max => max(a, b)
    :round => nearest_decimal(a, with_plain_zero(b))
    :less => if_defined(a, b, truth(a < b))
    :at_most => if_defined(a, b, truth(a <= b))
    :equal => if_defined(a, b, truth(a == b))
    // If one side settles these, it doesn't matter that the other is undefined.
    :both => if a == 0.0 or b == 0.0 { 0.0 } else { if_defined(a, b, 1.0) }
    :either => if a == 1.0 or b == 1.0 { 1.0 } else { if_defined(a, b, 0.0) }
  }
}

// Returns the nearest whole number of tenths, hundredths or the like, where `scale` of them make 1.
fn nearest_decimal(value: F64, scale: F64) -> F64 {
  // `round_to` scales the whole part too, which can round a long value's last digit the wrong way.
  whole = value.trunc()
  count = whole * scale + ((value - whole) * scale).round()

  // Past this limit, no other float is nearer to the decimal than the value is.
  if count.abs() < F64(exact_limit) { count / scale } else { value }
}

// The side that isn't taken may be undefined, so a branch can guard a division.
pub fn branch(test: F64, if_so: F64, if_not: F64) -> F64 {
  if test == 1.0 { if_so } else if test == 0.0 { if_not } else { F64.nan() }
}

pub fn truth(happens: Bool) -> F64 {
  if happens { 1.0 } else { 0.0 }
}

fn if_defined(a: F64, b: F64, value: F64) -> F64 {
  if a.is_nan() or b.is_nan() { F64.nan() } else { value }
}

// No operation can tell equal numbers apart, as floats can 0 and -0.
pub proof fn equal_operands_give_equal_results(a: F64, b: F64, c: F64, x: F64, y: F64, z: F64) {
  require are_alike(a, x), are_alike(b, y), are_alike(c, z)

  claim every operation: Unary { are_alike(operation.apply(a), operation.apply(x)) }
  claim every operation: Binary { are_alike(operation.apply(a, b), operation.apply(x, y)) }
  claim are_alike(branch(a, b, c), branch(x, y, z))
}

spec fn are_alike(a: F64, b: F64) -> Bool { a == b or (a.is_nan() and b.is_nan()) }
