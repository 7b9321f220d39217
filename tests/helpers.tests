import uncertain { Problem, Quantity }

pub fn is_always(quantity: Quantity, expected: F64) -> Bool {
  quantity.sample(200).values.all(value => value == expected)
}

// Returns what the call's failure says, or nothing if it succeeds.
pub fn message_of<T: Owned>(call: fn() -> T fails Problem) -> Text {
  _ = call() catch problem { return "{problem}" }
  ""
}
