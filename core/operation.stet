// What each operation does to its operands' values in one world.
//
// A NaN stands for a value that's undefined, as 0 / 0 is. Infinities are ordinary values.

pub type Unary = negate | abs | sqrt | exp | ln | floor | ceil

pub type Binary = add | subtract | multiply | divide | power | min | max

pub inline fn Unary.apply(self, a: F64) -> F64 {
  match self {
    :negate => -a
    :abs => a.abs()
    :sqrt => a.sqrt()
    :exp => a.exp()
    :ln => a.ln()
    :floor => a.floor()
    :ceil => a.ceil()
  }
}

pub inline fn Binary.apply(self, a: F64, b: F64) -> F64 {
  claim if self == :subtract and a.is_finite() and a == b { result == 0.0 }

  match self {
    :add => a + b
    :subtract => a - b
    :multiply => a * b
    :divide => a / b
    :power => if_defined(a, b, a.pow(b))  // By itself, pow turns NaN^0 and 1^NaN into 1.
    :min => min(a, b)
    :max => max(a, b)
  }
}

fn if_defined(a: F64, b: F64, value: F64) -> F64 {
  if a.is_nan() or b.is_nan() { F64.nan() } else { value }
}
