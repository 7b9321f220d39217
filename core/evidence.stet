// Decides whether some counts show that an event's probability is above a threshold.
//
// An ordinary significance test errs more often each time that it's repeated on a growing sample.
// This is Robbins's mixture test, which may be asked any number of times. It takes how likely the
// counts are on average over all probabilities, weighted by Jeffreys's prior, and divides that by
// how likely they are at the threshold. If the threshold is the true probability, that ratio is a
// martingale, so by Ville's inequality the chance that it ever reaches 1 / risk is at most the
// risk. A wrong answer about any other threshold would need the true probability's ratio to reach
// it too.

import math { pi }

pub type Answer = yes | no | undecided

pub type Threshold = F64 where 0.0 <= it <= 1.0
pub type Risk = F64 where 0.0 < it < 1.0

// Judges an event that happened in some worlds, and didn't in others.
pub fn judge(happened: Int, did_not: Int, threshold: Threshold, risk: Risk) -> Answer {
  require happened >= 0, did_not >= 0

  // An answer never goes against what was seen.
  spec share = F64(happened) / (F64(happened) + F64(did_not))

  claim if result == :yes { share > threshold }
  claim if result == :no { not share > threshold or threshold == 1.0 }
  claim if happened == 0 and did_not == 0 and threshold < 1.0 { result == :undecided }

  // There's an answer exactly when the evidence is strong enough for the risk.
  claim if 0.0 < threshold < 1.0 and happened + did_not > 0 {
    (result != :undecided) == (log_evidence(F64(happened), F64(did_not), threshold) >= -risk.ln())
  }

  claim if threshold == 1.0 { result == :no }
  claim if threshold == 0.0 {
    result == if happened > 0 { Answer.yes } else { :undecided }
  }

  if threshold == 1.0 { return :no }  // Nothing is more likely than a certainty.

  // One world shows that an event can happen, but no number of them shows that it can't.
  if threshold == 0.0 {
    return if happened > 0 { :yes } else { :undecided }
  }

  if happened == 0 and did_not == 0 { return :undecided }

  (hits, misses) = (F64(happened), F64(did_not))
  is_settled = log_ratio(hits, misses, threshold) >= -risk.ln()
  if not is_settled { return :undecided }

  if hits / (hits + misses) > threshold { :yes } else { :no }
}

// The log of Robbins's ratio for h hits and m misses, B(h + ½, m + ½) / π / (t^h (1 - t)^m). Its
// floats round as the code's do. The tests compare the code with two unrelated ways to get it.
spec fn log_evidence(h: F64, m: F64, t: F64) -> F64 {
  log_beta = (h + 0.5).ln_gamma() + (m + 0.5).ln_gamma() - (h + m + 1.0).ln_gamma()
  log_beta - pi.ln() - (h * t.ln() + m * (-t).log1p())
}

fn log_ratio(hits: F64, misses: F64, threshold: Threshold) -> F64 {
  log_beta = (hits + 0.5).ln_gamma() + (misses + 0.5).ln_gamma() - (hits + misses + 1.0).ln_gamma()
  on_average = log_beta - pi.ln()
  at_threshold = hits * threshold.ln() + misses * (-threshold).log1p()
  on_average - at_threshold
}
