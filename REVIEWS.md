# Reviews

## 2027-01-07, of 1d4eb30
**No bug found.** I read the package's code, and tried it from a separate project that imports it.

- **Known answers.** Normal tails out to 5 deviations, and how often two members are both above their medians, in nested groups and in both directions, agree with theory. So does the spread of a sample's mean over 10,000 seeds. No value repeated in 20 million uniform worlds.
- **The risk.** With the probability right at the threshold (0.001, 0.05, 0.5 and 0.99, for a member under a condition), at most 0.2% of 2,000 seeds got a yes or a no at a risk of 1%, and at most 4.3% at a risk of 30%.
- **`sample_until`.** 42,000 mixes of seed, kept worlds and patience agree with plain samples that were grown one world at a time. That includes the counts in the 13,138 that gave up.
- **Edges.** The largest and smallest floats, infinities, -0, odd names, thresholds and risks next to 0 and 1, the largest Int as a budget, a seed, a patience and a number of kept worlds, fractions of integers as operands and parameters, and one formula sampled by four tasks at once.
- **Size.** Time and memory grow in step from 100,000 to a million inputs, branches, conditions, groups and levels of nesting (at most 13 s and 2.6 GB). 20 million values sort in about half a second or less, even if they're all ties.

### Gaps for the owner to decide
README.md or NOTES.md gives each of these, so none counts as a bug. But each could hurt a user. The worst is first.

1. **A condition in a branch changes the answer outside it.** With rain at 0.2 and a delay from 10 to 20, `rain.choose(delay.given(rain), 0.0)` has a median of 14.9, though four days in five have no delay. The only sign is the excluded count, 79,822 of 100,000.
2. **A decision can answer for a formula that `sample` refuses.** With `x` uniform from 0 to 1, `x.minus(0.001).sqrt().sample()` fails in world 4089. Asked whether that root is more likely than 0.5 to be below 2, 936 of 1,000 seeds say yes, with no warning.
3. **An impossible condition takes minutes to report.** For the total of 100 triangular members, given that it's above its highest possible value, `sample_until` gave up in 9.5 s at a patience of 2 million. That comes to about 8 minutes at the default. This is the open question in NOTES.md.
4. **A fraction can still be lost before the package sees it.** With `percent` at 15, `exactly(100).times(1.0 + F64(percent / 100))` compiles, and gives 100 and not 115.
5. **Tiny round values can land in the wrong bin.** `one_of("d", [1e-16, 2e-16, 3e-16, 4e-16, 7e-16]).sample().histogram(6)` has an edge at 3.0000000000000004e-16, so the bin from 2e-16 counts 3,992 where about 2,000 are meant. NOTES.md allows that for ends with more than about 14 digits, but a reader may not guess that leading zeros count.
6. **Worlds and bins have no limit.** 20 million of each took 620 MB. I didn't run the machine out of memory.
