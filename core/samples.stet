// A quantity's values in many worlds.

import sorted/numbers
import ./graph { Node }
import ./problem { Problem }
import ./worlds { Worlds, batch_size }

pub type Samples {
  pub readonly values: List<F64>,  // There's one for each kept world, from lowest to highest.
  pub readonly excluded: Int,      // This many other worlds violated a condition.
}

pub fn draw(formula: Frozen<Node>, count: Int, seed: Int) -> Samples fails Problem {
  if count < 1 { fail :bad_question("a sample must have at least 1 world") }

  var source = Worlds.new(formula, seed), values = List<F64>()
  for drawn in 0..count by batch_size {
    values.append(source.draw(drawn / batch_size, min(batch_size, count - drawn)))
  }

  if values.is_empty() { fail :all_excluded(count) }

  numbers.sort_floats(edit values)
  Samples { values, excluded: count - values.size }
}

// The number of worlds that met every condition.
pub fn Samples.kept(self) -> Int { @values.size }
