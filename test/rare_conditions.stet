// The default patience waits as long as worlds keep coming, and gives up in seconds if none do.

import uncertain { TooRare, chance, uniform }

fn main() -> u8 {
  x = uniform("x", 0, 1)

  // This excludes about 200 million worlds, which is twice the patience.
  in_storm = x.given(chance("storm", 0.000001))
  samples = in_storm.sample_until(200)
  Console.print("kept {samples.kept()}, excluded {samples.excluded}")
  if samples.kept() != 200 or samples.excluded <= 100_000_000 { return 1 }

  plain = in_storm.sample(200 + samples.excluded)
  if samples.values != plain.values or samples.excluded != plain.excluded { return 1 }

  start = Clock.monotonic()
  _ = x.given(x.is_above(1.0)).sample_until() catch problem {
    elapsed = Clock.monotonic() - start
    Console.print("{problem}, in {elapsed}")
    expected = TooRare { kept: 0, drawn: 100_000_000, patience: 100_000_000 }
    return if problem == :too_rare(expected) and elapsed < 1m { 0 } else { 1 }
  }

  1
}
