# Reviews
Each describes the commit that it names. Since then, gaps 5 and 8 have been fixed, `round` has been added for gaps 7 and 9, and the owner has settled on the default patience in gap 3. The others stay as they are.

## 2027-01-07, of 1d4eb30
**No bug found.** I read the package's code, and tried it from a separate project that imports it.

- **Known answers.** Normal tails out to 5 deviations, and how often two members are both above their medians, in nested groups and in both directions, agree with theory. So does the spread of a sample's mean over 10,000 seeds. No value repeated in 20 million uniform worlds.
- **The risk.** With the probability right at the threshold (0.001, 0.05, 0.5 and 0.99, for a member under a condition), at most 0.2% of 2,000 seeds got a yes or a no at a risk of 1%, and at most 4.3% at a risk of 30%.
- **`sample_until`.** 42,000 mixes of seed, kept worlds and patience agree with plain samples that were grown one world at a time. That includes the counts in the 13,138 that gave up.
- **Edges.** The largest and smallest floats, infinities, -0, odd names, thresholds and risks next to 0 and 1, the largest Int as a budget, a seed, a patience and a number of kept worlds, fractions of integers as operands and parameters, and one formula sampled by four tasks at once.
- **Size.** Time and memory grow in step from 100,000 to a million inputs, branches, conditions, groups and levels of nesting (at most 13 s and 2.6 GB). 20 million values sort in about half a second or less, even if they're all ties.

### Gaps for the owner to decide
README.md or NOTES.md gives each of these, so none counts as a bug. But each could hurt a user. The worst is first.

1. **A condition in a branch changes the answer outside it.** With rain at 0.2 and a delay from 10 to 20, `rain.choose(delay.given(rain), 0.0)` has a median of 14.9, though four days in five have no delay. The only sign is the excluded count, 79,822 of 100,000.
2. **A decision can answer for a formula that `sample` refuses.** With `x` uniform from 0 to 1, `x.minus(0.001).sqrt().sample()` fails in world 4089. Asked whether that root is more likely than 0.5 to be below 2, 936 of 1,000 seeds say yes, with no warning.
3. **An impossible condition takes minutes to report.** For the total of 100 triangular members, given that it's above its highest possible value, `sample_until` gave up in 9.5 s at a patience of 2 million. That comes to about 8 minutes at the default. This is the open question in NOTES.md.
4. **A fraction can still be lost before the package sees it.** With `percent` at 15, `exactly(100).times(1.0 + F64(percent / 100))` compiles, and gives 100 and not 115.
5. **Tiny round values can land in the wrong bin.** `one_of("d", [1e-16, 2e-16, 3e-16, 4e-16, 7e-16]).sample().histogram(6)` has an edge at 3.0000000000000004e-16, so the bin from 2e-16 counts 3,992 where about 2,000 are meant. NOTES.md allows that for ends with more than about 14 digits, but a reader may not guess that leading zeros count.
6. **Worlds and bins have no limit.** 20 million of each took 620 MB. I didn't run the machine out of memory.

## 2027-01-07, of 2b5f3b4
**No bug found.** This review looked where the one above didn't, again from separate projects that import the package.

- **Other targets.** JavaScript and Wasm builds give the same 100,000 values for every kind of input, in a group and out of one, and the few that I compared natively match too. Both handle formulas and groups that are 100,000 deep. Five million uniform worlds take 5.6 s in JavaScript, and 0.3 s in Wasm.
- **Exact answers,** in Wasm. 19 operations on every pair of 19 special floats agree with JavaScript's own arithmetic, allowing for `pow`'s special cases and last digits. 200,000 histograms with decimal ends have exactly the right edges, and 110,011 percentiles have exactly the right rank.
- **More known answers.** 64 triangles, with widths from 1e-300 to 2e300 and some in groups, fit their distributions over 500,000 worlds each. The variance of a total of 1,000 members in both directions, and the mean and variance of `sample_until`'s excluded count, agree with theory.
- **A caller's limits.** Under `tasks.isolated`, a CPU or memory limit stopped each endless question, and a histogram with the largest Int of bins, in about half a second or less, and the program carried on. That's a way to guard against gaps 3 and 6 above. Formulas that are 500,000 deep, or shared 2^200 times, pass into and out of such a task.
- **Time and memory.** A list of five million values is no slower to reuse 10,000 times than a list of ten, and takes about twice as long to ask 10,000 questions about. 20 million values with long tails, outliers, infinities or subnormals are sampled in about two seconds or less. 70 million kept worlds peak at 536 MB, which is the 8 bytes each that README.md gives.
- **A caller's build.** Its tests, development build and release all work on large formulas and samples. Eight more ways to write a fraction of integers don't compile, and a caller can neither make `Int` an `Operand` nor edit a sample's values.

### More gaps for the owner to decide
Each follows from a rule in README.md or NOTES.md, so none counts as a bug. But each gives a user a misleading answer with no warning. The worst is first.

7. **A rounding error can turn a yes into a firm no.** `chance("overrun", 0.1).choose(120.0, 100.0).times(1.1)` is meant to be 110 nine times in ten, but is 110.00000000000001. So `is_at_most(110.0).is_more_likely_than(0.8)` says no, with 0 of 64 worlds, and the median of its `ceil()` is 111. NOTES.md says that arithmetic is that of floats, but README.md doesn't warn about comparing amounts that can tie.
8. **Dividing by a negated zero gives minus infinity.** With `saving = one_of("change", [-5.0, 0.0]).negated()`, the payback time `exactly(100).over(saving)` should be 20 or never, equally often. But "never" comes out as -Infinity, so `is_at_most(30.0).is_more_likely_than(0.9)` says yes, with 128 of 128 worlds. Written as `one_of("change", [5.0, 0.0])`, it says no. The zero prints as 0 either way.
9. **Gap 5 also affects ordinary values, if they're computed.** Take `one_of` the numbers 1 to 7, `times(0.1)`. The highest is 0.7000000000000001, so the edges aren't round, and `sample().histogram(6)` counts 1443, 1382, 1502, 2818, 0 and 2855. The bin that should have the 0.5s is empty.
10. **A name that's reused by mistake goes unnoticed, if its range is the same.** Adding up `roughly("task", 2, 8)` 20 times gives a 95th percentile of 159, where `"task {n}"` gives 103. README.md warns of this, but two modules that each pick a name such as "hours" can't see it coming.
11. **A percentile takes a percent, where every other call takes a fraction.** For `x` uniform from 0 to 1, `percentile(0.95)` gives 0.009, where someone who meant the 95th wants 0.948.

Two small things stop a caller at compile time. A `Histogram` can't be put in a string, though a `Decision` can. And a function that fails with `Problem` can be exported to JavaScript or Wasm, but not to Python.
