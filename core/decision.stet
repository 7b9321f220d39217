// Answers whether an event is more likely than a threshold, by drawing worlds in stages.

import ./evidence { Answer, Risk, Threshold, judge }
import ./graph { Node, has_no_collision }
import ./input { batch_size }
import ./meaning {
  excluded_count, has_problem, is_sound, kept_or_excluded, kept_values, kept_values_join,
}
import ./problem { Problem }
import ./worlds { Worlds }

// Each world that was drawn is in just one of the three counts.
pub data Decision { answer: Answer, happened: Int, did_not: Int, excluded: Int }
  where happened >= 0, did_not >= 0, excluded >= 0, happened + did_not + excluded <= Int.max_value()

pub fn Decision.drawn(self) -> Int { @happened + @did_not + @excluded }

pub Decision is Shown {
  fn text(self) -> Text {
    "{@answer.name} (happened: {@happened}, did not: {@did_not}, excluded: {@excluded})"
  }
}

pub fn decide(
  event: Frozen<Node>,
  threshold: Threshold,
  risk: Risk,
  budget: Int,
  seed: Int,
) -> Decision fails Problem {
  require budget >= 0

  // Another stage is drawn only while the question is open.
  claim before Worlds.draw(_, _, _) { last judge returned :undecided }
  claim if succeeds {
    result.answer == judge(result.happened, result.did_not, threshold, risk)
  }

  claim if succeeds and has_no_collision(event) {
    is_counted_from(result, event, seed)
      and is_open_until(result.drawn(), event, threshold, risk, seed)
  }

  claim never fails :bad_question(_)
  claim if fails problem and has_no_collision(event) {
    is_stopped_by(problem, event, threshold, risk, budget, seed)
  }

  var source = Worlds.new(event, seed)
  var drawn = 0, happened = 0, did_not = 0
  var answer = judge(happened, did_not, threshold, risk)
  while answer == :undecided and drawn < budget {
    invariant 0 <= happened and 0 <= did_not and happened + did_not <= drawn <= budget
    invariant drawn % batch_size == 0 or drawn == budget
    invariant answer == judge(happened, did_not, threshold, risk)
    invariant identical(source.formula, event) and source.seed == seed
    invariant if has_no_collision(event) {
      happened == hit_count(event, seed, drawn) and did_not == miss_count(event, seed, drawn)
    }

    invariant if has_no_collision(event) { is_sound(event, seed, drawn) }
    invariant if has_no_collision(event) { is_open_until(drawn, event, threshold, risk, seed) }

    prove if has_no_collision(event) { is_open_after(drawn, event, threshold, risk, seed) }
    stage = min(batch_size, budget - drawn)
    prove if has_no_collision(event) { is_open_until(drawn + stage, event, threshold, risk, seed) }
    proof kept_values_join(event, seed, drawn, drawn + stage)
    kept = source.draw(drawn / batch_size, stage)
    hits = kept.count(value => value == 1.0)
    drawn += stage
    happened += hits
    did_not += kept.size - hits
    answer = judge(happened, did_not, threshold, risk)
  }

  proof kept_or_excluded(event, seed, drawn)
  Decision { answer, happened, did_not, excluded: drawn - happened - did_not }
}

// True if the counts are those of the event's first `drawn()` worlds, and those are sound.
pub spec fn is_counted_from(decision: Decision, event: Frozen<Node>, seed: Int) -> Bool {
  drawn = decision.drawn()
  decision.happened == hit_count(event, seed, drawn)
    and decision.did_not == miss_count(event, seed, drawn)
    and decision.excluded == excluded_count(event, seed, drawn)
    and is_sound(event, seed, drawn)
}

// True if no stage that ends before this many worlds settles the question.
pub spec fn is_open_until(
  count: Int,
  event: Frozen<Node>,
  threshold: Threshold,
  risk: Risk,
  seed: Int,
) -> Bool {
  every drawn in 0..count {
    if drawn % batch_size == 0 { is_open_after(drawn, event, threshold, risk, seed) }
  }
}

// True if the problem is a conflict, or an undefined world in a stage that had to be drawn.
pub spec fn is_stopped_by(
  problem: Problem,
  event: Frozen<Node>,
  threshold: Threshold,
  risk: Risk,
  budget: Int,
  seed: Int,
) -> Bool {
  has_problem(event, seed, budget, problem) and match problem {
    :conflicting_inputs(_) | :conflicting_groups(_) => true
    :undefined_in_world(world) => is_open_until(world + 1, event, threshold, risk, seed)
    else => false
  }
}

spec fn is_open_after(
  count: Int,
  event: Frozen<Node>,
  threshold: Threshold,
  risk: Risk,
  seed: Int,
) -> Bool {
  (hits, misses) = (hit_count(event, seed, count), miss_count(event, seed, count))
  0 <= hits <= Int.max_value()
    and 0 <= misses <= Int.max_value()
    and judge(hits, misses, threshold, risk) == :undecided
}

spec fn hit_count(event: Frozen<Node>, seed: Int, count: Int) -> Int {
  kept_values(event, seed, 0, count).count(value => value == 1.0)
}

spec fn miss_count(event: Frozen<Node>, seed: Int, count: Int) -> Int {
  kept_values(event, seed, 0, count).size - hit_count(event, seed, count)
}
