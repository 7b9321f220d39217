import uncertain { Quantity }

pub fn is_always(quantity: Quantity, expected: F64) -> Bool {
  quantity.sample(200).values.all(value => value == expected)
}
