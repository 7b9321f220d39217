import uncertain { Event, Membership, Problem, Quantity, normal }

pub fn is_always(quantity: Quantity, expected: F64) -> Bool {
  quantity.sample(200).values.all(value => value == expected)
}

pub fn always_happens(event: Event, worlds: Int = 200) -> Bool {
  event.choose(1.0, 0.0).sample(worlds).percentile(0) == 1.0
}

// Returns what the call's failure says, or nothing if it succeeds.
pub fn message_of<T: Owned>(call: fn() -> T fails Problem) -> Text {
  _ = call() catch problem { return "{problem}" }
  ""
}

pub fn bell(name: Str, member: Membership? = none) -> Quantity { normal(name, 0, 1, member) }

// True if the sum of two bells has this 95th percentile.
pub fn sum_reaches(a: Quantity, b: Quantity, expected: F64) -> Bool {
  (a.plus(b).sample(1_000_000).percentile(95) - expected).abs() < 0.02
}
