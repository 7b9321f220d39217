// The ways in which an input can be uncertain, and how to draw a value from each.

import random { Rng }

pub type Distribution = uniform(Range)

pub data Range { low: F64, high: F64 }

// Says what's wrong with the parameters, or returns none if values can be drawn.
pub fn Distribution.flaw(self) -> Text? {
  match self {
    :uniform(range) => range.flaw()
  }
}

pub fn Distribution.fill(self, edit values: [F64], edit rng: Rng) {
  match self {
    :uniform(range) => for edit value in values { value = range.at(rng.float()) }
  }
}

fn Range.flaw(self) -> Text? {
  if not (@high - @low).is_finite() { return "its range must have a finite width" }
  if @low > @high { return "its low must not be above its high" }

  none
}

// Returns the point that's this fraction of the way from low to high.
fn Range.at(self, fraction: F64) -> F64 {
  // The width may have been rounded up, which mustn't carry a point out of the range.
  min(@low + (@high - @low) * fraction, @high)
}
