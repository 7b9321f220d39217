# Notes

## Open questions
None.

## Rules that must always hold
1. An input takes one value in each world, however often I use it. So any finite value minus itself is exactly zero.
2. A world that violates a condition never affects my answer, and every world that's drawn is counted, as kept or as excluded.
3. A yes or a no is wrong no more often than the risk that I chose.
4. A question draws no more worlds than my budget, and stops at the first stage that settles it. If none does, the answer is undecided.
5. Percentiles and histograms describe exactly the worlds that were kept. None is lost, counted twice or made up.
6. Each input follows the distribution that I gave it. Joining a group never changes that, whatever the correlation or direction.
7. The same question with the same seed gets the same answer.
8. No formula or question makes the package panic or run forever, unless memory runs out.
9. No operation takes an integer as an operand, so a fraction of integers that I write there is refused before my program runs.
10. Two inputs move together exactly as much as the innermost group that holds both says, and otherwise are independent.
11. A formula with no groups gets exactly the answers that it got before there were groups, for every seed, and as fast, except where those broke rule 16 or 18.
12. Given the seed, an input's value in a world is the same whichever formula asks, whatever other members exist, and in whatever order they were made.
13. Members and nesting have no limit, and time and memory grow only in step with the number of members and groups.
14. A sample that I ask for by its kept worlds has exactly as many as I asked for.
15. It's exactly the sample that I'd get, with the same seed, by asking for its kept and excluded worlds added together.
16. Equal numbers give equal results in every operation. So a zero has no sign, however it came about.
17. An amount that misses a decimal by a rounding error equals it, once I round to that decimal's places.
18. A round value lands in the bin that starts at it, whatever its power of ten.

## Other rules
- A condition holds for the whole formula, even from a branch that a world doesn't take. So `rain.choose(delay.given(rain), 0.0)` excludes every dry world, and `choose` can't guard a condition that's undefined.
- The risk of a wrong yes or no is the caller's to choose, and is 1% by default.
- A kept world in which the formula has no value, such as 0 / 0, fails the question, but only if it's drawn. A decision draws no extra worlds to look for one.
- Worlds and bins have no limit. It's for the caller to bound a number that comes from outside.
- A `Decision` that's made or edited by hand is checked at run time. It panics if a count is negative, or if they add up to more than an Int holds.
- Excluded worlds count toward the size of a sample by worlds, the patience of a sample by kept worlds, and a decision's budget, so a condition that's never met can't make a question run forever.
- A sample by kept worlds stops at the world that brings them up to the number. Later worlds aren't counted, and an undefined one among them fails nothing. Its memory grows with the kept worlds, and not with the excluded ones.
- A number of kept worlds or a patience below 1 is a bad question, even if the formula also has a conflict.
- Each kept world starts the patience afresh, so it doesn't limit the worlds in all. A sample that gives up returns no values, and fails as `:too_rare` whether or not it had kept any. It would also give up if it had drawn as many worlds as an Int holds.
- "More likely than" is strict. A threshold of 1 gets a no without drawing any worlds. A threshold of 0 gets a yes once the event has happened, and never gets a no.
- For any threshold below 1, a decision that keeps no worlds, as with a budget of 0, is undecided.
- A comparison with an undefined value is undefined, and not false. But a false side settles `and_also`, a true side settles `or_else`, and a violated condition excludes a world, whatever else is undefined there.
- Arithmetic is that of 64-bit floats, so 1 / 0 and a result that's too large are infinite. So is a draw from `normal` or `roughly` that overflows on the way, as it may with extreme parameters. A range that's wider than the largest float is refused.
- A number of places that isn't from 0 to 15 is refused by `round` itself, before any question is asked.
- Two distributions are the same only if their parameters are, so one name with a 0 in one place and a -0 in another is a conflict, though no operation tells them apart. But a group's correlation of -0 is the same as 0, and a member's list is the same in any order, since neither changes a value in any world.
- If a formula gives a group two correlations or two places, the conflict names that group, and not the groups or members that differ only by being in it.
- A group can be made inside one with its own name, but any question about its members then fails as a conflict.
- A member keeps its distribution, but not the values that a seed gave it outside the group, even at a correlation of 0.
- A bin includes its low, and only the last one includes its high. A histogram whose ends are equal has one bin. `histogram` gives no bins if no value is finite.
- An edge is round if it's a decimal of up to 15 significant digits. Any other may be off by a rounding error. An end that's too small to move any edge counts as 0, so the bins from 1 to 1e26 have the same inner edges as those from 0. A range that's centered on 0, with an even number of bins, is always split at 0.
