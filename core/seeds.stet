// Each input and each group draws from a seed of its own, which is a hash of the question's seed
// and its name. Its place in a formula plays no part, so it has the same value whichever formula
// asks.
//
// An input's prefix begins with a number and a group's with a word, so the two never hash the same
// text, whatever their names. Changing either prefix changes the worlds that a seed gives.

import sha256 { Sha256 }

pub fn of_input(name: Str, seed: Int) -> u64 { hashed("{seed};", name) }
pub fn of_group(name: Str, seed: Int) -> u64 { hashed("group {seed};", name) }

fn hashed(prefix: Str, name: Str) -> u64 {
  claim never panics
  claim terminates

  var hash = Sha256.new()
  hash.add(prefix)
  hash.digest_with(name).load_le64(0)
}
