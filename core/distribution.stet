// The ways in which an input can be uncertain, and how to draw a value from each.

import random { Rng }
import ./operation { truth }

// Nine tenths of a normal distribution lie within this many standard deviations of its mean.
const ninety_percent_deviations = 1.6448536269514722

pub type Distribution =
  | uniform(Range)
  | triangular(Triangle)
  | normal(Bell)
  | log_normal(Range)  // The range runs from the 5th percentile to the 95th.
  | one_of(List<F64>)
  | chance(F64)

pub data Range { low: F64, high: F64 }
pub data Triangle { range: Range, likeliest: F64 }
pub data Bell { mean: F64, deviation: F64 }

// Says what's wrong with the parameters, or returns none if values can be drawn.
pub fn Distribution.flaw(self) -> Text? {
  match self {
    :uniform(range) => range.flaw()
    :triangular(triangle) => triangle.flaw()
    :normal(bell) => bell.flaw()
    :log_normal(range) if range.low <= 0.0 => "its low must be above 0"
    :log_normal(range) => range.flaw()
    :one_of([]) => "it must have at least one value"
    :one_of(choices) if choices.any(choice => not choice.is_finite()) => "its values must be finite"
    :chance(probability) if not 0.0 <= probability <= 1.0 => "its probability must be from 0 to 1"
    :one_of(_) | :chance(_) => none
  }
}

// Returns the name of its kind, and all of its parameters.
pub fn Distribution.definition(self) -> (Text, List<F64>) {
  match self {
    :uniform(range) => ("uniform", [range.low, range.high])
    :triangular(Triangle { range, likeliest }) => ("triangular", [range.low, likeliest, range.high])
    :normal(bell) => ("normal", [bell.mean, bell.deviation])
    :log_normal(range) => ("log-normal", [range.low, range.high])
    :one_of(choices) => ("one of", choices)
    :chance(probability) => ("chance", [probability])
  }
}

pub fn Distribution.fill(self, edit values: [F64], edit rng: Rng) {
  proved require @flaw() is none

  match self {
    :uniform(range) => for edit value in values { value = range.at(rng.float()) }
    :triangular(triangle) => for edit value in values { value = triangle.quantile(rng.float()) }
    :normal(bell) => for edit value in values { value = bell.at(rng.normal()) }
    :log_normal(range) => {
      // A round trip through the logarithm changes a value's last digits, which could carry all of
      // a narrow range's values out of it.
      bell = if range.is_narrow() { range.bell() } else { range.bell_of_logarithm() }
      for edit value in values { value = bell.at(rng.normal()) }
      if not range.is_narrow() {
        for edit value in values { value = value.exp() }
      }
    }
    :one_of(choices) => for edit value in values { value = choices[rng.below(choices.size)] }
    :chance(probability) => for edit value in values { value = truth(rng.chance(probability)) }
  }
}

// Returns the value that's at the same percentile as this score is on the standard bell curve.
pub fn Distribution.at_score(self, score: F64) -> F64 {
  proved require @flaw() is none

  // Not even the most extreme score changes what's certain, or makes up an item of a list.
  claim if self is :chance(probability) and probability == 1.0 { result == 1.0 }
  claim if self is :one_of(choices) {
    any choice in choices { identical(choice, result) }
  }

  match self {
    :uniform(range) => range.at(share_below(score))
    :triangular(triangle) => triangle.quantile(share_below(score))
    :normal(bell) => bell.at(score)
    :log_normal(range) if range.is_narrow() => range.bell().at(score)
    :log_normal(range) => range.bell_of_logarithm().at(score).exp()
    // The list has to be in order. A share of 1 belongs to its last item.
    :one_of(choices) =>
      choices[(share_below(score) * F64(choices.size)).floor().to_int_clamped(0, choices.size - 1)]
    // The share above a very low score is rounded to 1, which is below no probability.
    :chance(probability) => truth(share_below(-score) < probability or probability == 1.0)
  }
}

// Returns the same distribution, with any list in the order that `at_score` needs.
pub fn Distribution.with_sorted_list(take self) -> Distribution {
  :one_of(choices) = self else return self

  // The reciprocal puts -0 before 0, so that nothing is left of the order that they came in.
  :one_of(choices.sorted_by(choice => (choice, 1.0 / choice)))
}

// Returns the share of the standard bell curve that's below this score.
fn share_below(score: F64) -> F64 { (-score / (2.0).sqrt()).erfc() / 2.0 }

fn Range.flaw(self) -> Text? {
  if not (@high - @low).is_finite() { return "its range must have a finite width" }
  if @low > @high { return "its low must not be above its high" }

  none
}

// Returns the point that's this fraction of the way from low to high.
fn Range.at(self, fraction: F64) -> F64 {
  // The width may have been rounded up, which mustn't carry a point out of the range.
  min(@low + (@high - @low) * fraction, @high)
}

// True if the range is so narrow that floats can't tell a log-normal curve over it from a bell.
fn Range.is_narrow(self) -> Bool { @high - @low <= @low * 1e-9 }

// Returns the bell whose 5th and 95th percentiles are the range's ends.
fn Range.bell(self) -> Bell {
  Bell { mean: @at(0.5), deviation: (@high - @low) / (2.0 * ninety_percent_deviations) }
}

fn Range.bell_of_logarithm(self) -> Bell {
  (low, high) = (@low.ln(), @high.ln())
  Bell { mean: (low + high) / 2.0, deviation: (high - low) / (2.0 * ninety_percent_deviations) }
}

fn Triangle.flaw(self) -> Text? {
  if @range.flaw() is some(reason) { return reason }
  if not @range.low <= @likeliest <= @range.high {
    return "its likeliest value must be in its range"
  }

  none
}

// Returns the point that has this share of the triangle's area to its left.
fn Triangle.quantile(self, share: F64) -> F64 {
  if @range.low == @range.high { return @likeliest }

  peak = (@likeliest - @range.low) / (@range.high - @range.low)
  if share < peak {
    @range.at((share * peak).sqrt())
  } else {
    @range.at(1.0 - ((1.0 - share) * (1.0 - peak)).sqrt())
  }
}

fn Bell.flaw(self) -> Text? {
  if not @mean.is_finite() or not @deviation.is_finite() {
    return "its mean and deviation must be finite"
  }

  if @deviation < 0.0 { return "its deviation must not be negative" }

  none
}

fn Bell.at(self, deviations: F64) -> F64 { @mean + @deviation * deviations }
