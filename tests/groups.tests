import uncertain { group }
import ./helpers { message_of }

test "a group's correlation is a number from 0 to 1" {
  for good in [0.0, -0.0, 5e-324, 0.3, 1.0] { expect group("g", good) succeeds }
  for bad in [-0.1, -5e-324, 1.0 + F64.epsilon(), 1.1, F64.nan(), F64.infinity()] {
    expect group("g", bad) fails :bad_group(_)
    expect group("g", bad, inside: group("site", 0)) fails :bad_group(_)
  }
}

test "a group's correlation can't be below that of the group around it" {
  site = group("site", 0.2)
  expect group("g", 0.1, inside: site) fails :bad_group(_)
  expect group("g", 0.2, inside: site) succeeds
  expect group("g", 0.5, inside: group("concrete", 0.8, inside: site)) fails :bad_group(_)
}

test "a refusal names the group, and says why" {
  expect message_of(() => group("steel", 1.1))
    == `can't make the group "steel": its correlation must be a number from 0 to 1`
  expect message_of(() => group("steel", 0.1, inside: group("site", 0.2)))
    == `can't make the group "steel": its correlation must not be below that of the group around it`
}
