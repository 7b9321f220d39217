// An uncertain input, which is a name and a distribution.

import random
import sha256 { Sha256 }
import ./distribution { Distribution }
import ./problem { BadInput, Problem }

// Worlds are drawn this many at a time. Changing it changes the worlds that a seed gives.
pub const batch_size = 64

// A value for each world of a batch.
pub type Column = [F64; batch_size]

pub type Input { pub readonly name: Text, pub readonly distribution: Distribution }
  claim @distribution.flaw() is none

pub fn Input.new(name: Str, take distribution: Distribution) -> Input fails Problem {
  if distribution.flaw() is some(reason) { fail :bad_input(BadInput { name, reason }) }

  Input { name, distribution }
}

// An input's random numbers depend on its name, and not on its place in a formula. So it has the
// same value in a world whichever formula asks.
pub fn Input.own_seed(self, seed: Int) -> u64 {
  claim never panics
  claim terminates

  var hash = Sha256.new()
  hash.add("{seed};")
  hash.digest_with(@name).load_le64(0)
}

// This always draws a whole batch, so a world's value can't depend on how many were asked for.
pub fn Input.draw(self, own_seed: u64, batch: Int) -> Column {
  claim never panics
  claim terminates

  var values: Column = [0.0; batch_size], rng = random.stream(own_seed, batch)
  @distribution.fill(edit values, edit rng)
  values
}

pub spec fn Input.value_in(self, seed: Int, world: Int) -> F64 {
  if not (Int.min_value() <= seed <= Int.max_value() and 0 <= world <= Int.max_value()) {
    return F64.nan()  // No question can ask about such a world.
  }

  @draw(@own_seed(seed), world / batch_size)[world % batch_size]
}
