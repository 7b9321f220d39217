import uncertain { Decision, chance, exactly, group, uniform }

test "an easy question is settled in one stage" {
  yes = chance("x", 0.95).is_more_likely_than(0.5)
  no = chance("x", 0.05).is_more_likely_than(0.5)
  expect yes.answer == :yes and yes.drawn() == 64
  expect no.answer == :no and no.drawn() == 64
  expect chance("x", 0.95).is_more_likely_than(0.5, budget: Int.max_value()) == yes
}

test "a closer question or a lower risk takes more worlds" {
  easy = chance("x", 0.6).is_more_likely_than(0.5)
  close = chance("x", 0.52).is_more_likely_than(0.5)
  careful = chance("x", 0.6).is_more_likely_than(0.5, risk: 1e-12)
  expect [easy, close, careful].all(decision => decision.answer == :yes)
  expect easy.drawn() < close.drawn() and easy.drawn() < careful.drawn()
}

test "no earlier stage would have settled it" (seed: Int) {
  event = chance("x", 0.6)
  decision = event.is_more_likely_than(0.5, seed: seed)
  expect decision.answer != :undecided
  for budget in 0..decision.drawn() by 64 {
    expect event.is_more_likely_than(0.5, budget: budget, seed: seed).answer == :undecided
  }
}

test "a question that's still open uses exactly its budget, and is undecided" {
  budget = each(0, 1, 63, 64, 65, 5000)
  decision = chance("x", 0.5).is_more_likely_than(0.5, budget: budget)
  expect decision.answer == :undecided and decision.drawn() == budget
}

test "a stage that the budget cuts short can still settle it" {
  decision = chance("x", 1).is_more_likely_than(0.5, budget: 10)
  expect "{decision}" == "yes (happened: 10, did not: 0, excluded: 0)"
}

test "excluded worlds spend the budget, and are no evidence" {
  decision = chance("x", 1).given(chance("never", 0)).is_more_likely_than(0.5, budget: 1000)
  expect decision == Decision { answer: :undecided, happened: 0, did_not: 0, excluded: 1000 }
}

test "a condition changes the odds as Bayes's rule says" {
  // After a positive test, the chance of being ill is 0.009 / (0.009 + 0.0495), or 15.4%.
  ill = chance("ill", 0.01)
  positive =
    ill.and_also(chance("found", 0.9)).or_else(ill.negated().and_also(chance("false alarm", 0.05)))
  expect ill.is_more_likely_than(0.12).answer == :no
  expect ill.given(positive).is_more_likely_than(0.12).answer == :yes
  expect ill.given(positive).is_more_likely_than(0.19).answer == :no
}

test "a decision and a sample see the same worlds" {
  x = uniform("x", 0, 1)
  decision = x.is_above(0.6).given(x.is_above(0.25)).is_more_likely_than(0.5)
  values = x.sample(decision.drawn()).values
  expect decision.happened == values.count(value => value > 0.6)
  expect decision.excluded == values.count(value => value <= 0.25)
}

test "a threshold may be 0 or 1" {
  expect chance("x", 0.001).is_more_likely_than(0).answer == :yes
  expect chance("x", 0).is_more_likely_than(0, budget: 1000).answer == :undecided
  certain = chance("x", 1).is_more_likely_than(1)
  expect certain.answer == :no and certain.drawn() == 0
}

test "an undefined event fails the question" {
  expect exactly(0).over(0.0).is_above(1.0).is_more_likely_than(0.5) fails :undefined_in_world(0)
}

test "a question's numbers are checked" {
  coin = chance("x", 0.5)
  for bad in [-0.1, 1.1, F64.nan()] { expect coin.is_more_likely_than(bad) fails :bad_question(_) }
  for bad in [0.0, 1.0, F64.nan()] {
    expect coin.is_more_likely_than(0.5, risk: bad) fails :bad_question(_)
  }

  expect coin.is_more_likely_than(0.5, budget: -1) fails :bad_question(_)
}

// The risk is worked out for worlds that are independent. This tries it on the ones that are drawn.
test "over many seeds, a tie gets an answer no more often than the risk" {
  x = uniform("x", 0, 1)

  // At a correlation of -0.5, one of two even chances comes with the other a third of the time.
  g = group("g", 0.5)
  (a, b) = (chance("a", 0.5, g.member()), chance("b", 0.5, g.member(:against)))
  tie = each(
    chance("x", 0.25),
    x.is_above(0.875).given(x.is_above(0.5)),
    chance("x", 0.25, group("locked", 1).member()),
    a.and_also(chance("c", 0.75)).given(b),
  )
  var answered = 0
  for seed in 0..2000 {
    if tie.is_more_likely_than(0.25, 0.2, 1000, seed).answer != :undecided { answered += 1 }
  }

  expect 20 < answered <= 400
}
