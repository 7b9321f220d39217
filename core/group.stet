// A group of inputs that move together, as bell curves do (a Gaussian copula).
//
// A member's score is a sum of independent normal draws: one for each group that holds it, and one
// of its own. A group's draw brings the sum's variance up to that group's correlation, and the
// member's brings it up to 1. So each score is standard normal. Two members share the sum as far as
// the innermost group that holds both, and its variance there is their correlation.

import random
import ./distribution { Bell, Distribution }
import ./floats { with_plain_zero }
import ./input { Column, batch_size }
import ./problem { BadGroup, Problem }

// What a group says of itself. A caller's `Group` is a node of the graph, which has one of these
// and the group around it.
pub type GroupDefinition { pub readonly name: Text, pub readonly correlation: F64 }
  claim 0.0 <= @correlation <= 1.0

// Whether a member moves with its group or against it.
pub type Direction = along | against

// `around` is the correlation of the group that this one is inside, or 0 if there's none.
pub fn GroupDefinition.new(name: Str, correlation: F64, around: F64) -> GroupDefinition
    fails Problem {
  if not 0.0 <= correlation <= 1.0 {
    fail :bad_group(BadGroup { name, reason: "its correlation must be a number from 0 to 1" })
  }

  if correlation < around {
    reason = "its correlation must not be below that of the group around it"
    fail :bad_group(BadGroup { name, reason })
  }

  // A fingerprint tells -0 from 0, which would make two groups of this one.
  GroupDefinition { name, correlation: with_plain_zero(correlation) }
}

// Returns a standard normal draw for each world of a batch.
pub fn draws(own_seed: u64, batch: Int) -> Column {
  claim never panics
  claim terminates

  var values: Column = [0.0; batch_size], rng = random.stream(own_seed, batch)

  // A second use of `rng.normal` would change how it's inlined, and slow normal inputs down.
  Distribution.normal(Bell { mean: 0, deviation: 1 }).fill(edit values, edit rng)
  values
}

// Adds enough of a standard normal draw to a sum to raise its variance from `low` to `high`.
pub inline fn widen(sum: F64, draw: F64, low: F64, high: F64) -> F64 {
  sum + (high - low).sqrt() * draw
}

// Returns a member's score, from the sum that its group shares and a draw of its own.
pub inline fn score(sum: F64, draw: F64, correlation: F64, direction: Direction) -> F64 {
  along = widen(sum, draw, correlation, 1.0)
  if direction == :against { -along } else { along }
}
