// Answers whether an event is more likely than a threshold, by drawing worlds in stages.

import ./evidence { Answer, Risk, Threshold, judge }
import ./graph { Node }
import ./input { batch_size }
import ./problem { Problem }
import ./worlds { Worlds }

// Each world that was drawn is in just one of the three counts.
pub data Decision { answer: Answer, happened: Int, did_not: Int, excluded: Int }
  where happened >= 0, did_not >= 0, excluded >= 0, happened + did_not + excluded <= Int.max_value()

pub fn Decision.drawn(self) -> Int { @happened + @did_not + @excluded }

pub Decision is Shown {
  fn text(self) -> Text {
    "{@answer.name} (happened: {@happened}, did not: {@did_not}, excluded: {@excluded})"
  }
}

pub fn decide(
  event: Frozen<Node>,
  threshold: Threshold,
  risk: Risk,
  budget: Int,
  seed: Int,
) -> Decision fails Problem {
  require budget >= 0

  // Another stage is drawn only while the question is open.
  claim before Worlds.draw(_, _, _) { last judge returned :undecided }
  claim if succeeds {
    result.answer == judge(result.happened, result.did_not, threshold, risk)
  }

  var source = Worlds.new(event, seed)
  var drawn = 0, happened = 0, did_not = 0
  var answer = judge(happened, did_not, threshold, risk)
  while answer == :undecided and drawn < budget {
    invariant 0 <= happened and 0 <= did_not and happened + did_not <= drawn <= budget
    invariant drawn % batch_size == 0 or drawn == budget

    stage = min(batch_size, budget - drawn)
    kept = source.draw(drawn / batch_size, stage)
    hits = kept.count(value => value == 1.0)
    drawn += stage
    happened += hits
    did_not += kept.size - hits
    answer = judge(happened, did_not, threshold, risk)
  }

  Decision { answer, happened, did_not, excluded: drawn - happened - did_not }
}
