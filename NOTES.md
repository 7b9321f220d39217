# Notes

## Rules that must always hold
1. Given the seed, an input takes one value in each world, however often I use it, whichever formula asks, whatever other members exist, and in whatever order they were made. So the same question gets the same answer, and any finite value minus itself is exactly zero.
2. Every world that's drawn is counted, as kept or as excluded, and one that violates a condition never affects my answer. Percentiles and histograms describe exactly the kept worlds, with none lost, counted twice or made up.
3. A yes or a no is wrong no more often than the risk that I chose.
4. A question draws no more worlds than my budget, and stops at the first stage that settles it. If none does, the answer is undecided.
5. A sample that I ask for by its kept worlds has exactly that many. It's exactly the sample that I'd get, with the same seed, by asking for its kept and excluded worlds added together.
6. Each input follows the distribution that I gave it. Joining a group never changes that, whatever the correlation or direction.
7. Two inputs move together exactly as much as the innermost group that holds both says, and otherwise are independent.
8. Members and nesting have no limit, and time and memory grow only in step with the number of members and groups.
9. No formula or question makes the package panic or run forever, unless memory runs out.
10. No operation takes an integer as an operand, so a fraction of integers that I write there is refused before my program runs.
11. Equal numbers give equal results in every operation. So a zero has no sign, however it came about.
12. An amount that misses a decimal by a rounding error equals it, once I round to that decimal's places.
13. A round value lands in the bin that starts at it, whatever its power of ten, so long as the histogram's ends have at most about 14 significant digits (fewer with many bins). A value is round if it's a decimal of up to 15 significant digits. Any other edge may be off by a rounding error.

## Other rules
- A question with a number that's out of range is a bad question, even if its formula also has a conflict.
- A sample that gives up returns no values, and fails as `:too_rare` whether or not it had kept any.
- A threshold of 1 gets its no without drawing any worlds. For any lower threshold, a decision that keeps no worlds, as with a budget of 0, is undecided.
- A comparison with an undefined value is undefined, and not false. But a false side settles `and_also`, a true side settles `or_else`, and a violated condition excludes a world, whatever else is undefined there.
- A result that's too large for a 64-bit float is infinite. So is a draw from `normal` or `roughly` that overflows on the way, as it may with extreme parameters. A range that's wider than the largest float is refused.
- Two distributions are the same only if their parameters are, so one name with a 0 in one place and a -0 in another is a conflict, though no operation tells them apart. But a group's correlation of -0 is the same as 0, and a member's list is the same in any order, since neither changes a value in any world.
- A group can be made inside one with its own name, but any question about its members then fails as a conflict.
- A member doesn't keep the values that a seed gave it outside the group, even at a correlation of 0.
- A bin includes its low, and only the last one includes its high. A histogram whose ends are equal has one bin. `histogram` gives no bins if no value is finite.
- A histogram's end that's too small to move any edge counts as 0, so the bins from 1 to 1e26 have the same inner edges as those from 0. A range that's centered on 0, with an even number of bins, is always split at 0.
