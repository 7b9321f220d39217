// An uncertain input, which is a name and a distribution.

import random
import ./distribution { Distribution }
import ./problem { BadInput, Problem }
import ./seeds

// Worlds are drawn this many at a time. Changing it changes the worlds that a seed gives.
pub const batch_size = 64

// A value for each world of a batch.
pub type Column = [F64; batch_size]

pub type Input { pub readonly name: Text, pub readonly distribution: Distribution }
  claim @distribution.flaw() is none

pub fn Input.new(name: Str, take distribution: Distribution) -> Input fails Problem {
  if distribution.flaw() is some(reason) { fail :bad_input(BadInput { name, reason }) }

  Input { name, distribution }
}

// This always draws a whole batch, so a world's value can't depend on how many were asked for.
pub fn Input.draw(self, own_seed: u64, batch: Int) -> Column {
  claim never panics
  claim terminates

  var values: Column = [0.0; batch_size], rng = random.stream(own_seed, batch)
  @distribution.fill(edit values, edit rng)
  values
}

pub spec fn Input.value_in(self, seed: Int, world: Int) -> F64 {
  if not (Int.min_value() <= seed <= Int.max_value() and 0 <= world <= Int.max_value()) {
    return F64.nan()  // No question can ask about such a world.
  }

  @draw(seeds.of_input(@name, seed), world / batch_size)[world % batch_size]
}
