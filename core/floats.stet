// What several modules need to know about 64-bit floats.

// A float can hold every whole number up to this.
pub const exact_limit = 1 << 53

// Turns -0 into 0, and leaves every other value as it is.
pub inline fn with_plain_zero(value: F64) -> F64 { value + 0.0 }
