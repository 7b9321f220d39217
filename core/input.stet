// An uncertain input, which is a name and a distribution.

import ./distribution { Distribution }
import ./problem { BadInput, Problem }

pub type Input { pub readonly name: Text, pub readonly distribution: Distribution }
  claim @distribution.flaw() is none

pub fn Input.new(name: Str, take distribution: Distribution) -> Input fails Problem {
  if distribution.flaw() is some(reason) { fail :bad_input(BadInput { name, reason }) }

  Input { name, distribution }
}
