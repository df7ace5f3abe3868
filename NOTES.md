# Notes

## Rules that must always hold
1. The checks that fail depend on the damage alone, and never on the payload. An undamaged packet fails none.
2. The checks cost me only a few percent of extra bits.
3. Every version has the same packet format, byte for byte, or the two ends of a link won't agree. That includes the draws from the seed, the order of the checks, the inverting of every other one, and the spare bits.
4. Tallies from separate batches add up to exactly the tally of all their packets, in any order or grouping, and in all that they keep.
5. A group size that fails about half the time, which is 40% or more, is left out of the estimate. If all do, I'm told only that the link is beyond measurement.
6. A bad link never reads as a good one, however long I watch it, and the true error rate is within the bounds at least 95 times in 100. That covers steady links, the lopsided ones that README.md names, fades up to pure noise, and the links of rule 7. The exceptions are under Limits in README.md.
7. A few lost or inverted packets don't pass for a steady link. Take a whole tally of ten packets or more, with payloads of 500 bytes or more, on a link whose usual rate is at most 1e-2. If from one to half of them are inverted or lost to pure noise, the reading is uneven and its bounds hold the mean rate, at least 95 times in 100.
8. If one reading is better than another, that one is worse than it, and none is better than itself.
9. A meter's tally is exactly the sum of the ticks in its span, in all that a tally keeps. A tick that has left leaves no trace in it.
10. A meter never says "worse" while its best's tick is in its span. Its comparison is unclear until that tick has left, for any reason, and is then that of the present reading with the best.
11. A repeater's change never counts as damage, and never hides any. The packet fails just the checks that it failed before, even for damage in the bytes that were written over, so the far tower reads the whole route.
12. After a repeater's change, the payload has its bytes at its offset, and all the other bytes are as they were. A change that's refused leaves the whole packet as it was.

## Other rules
- A payload has at least one byte. Under 8 bytes, the seed makes no difference.
- A receiver that puts out only zeros or only ones is beyond measurement, even where it passes every check of some sizes. So is any link whose smallest groups fail 75% of the time or more, in at least 32 checks.
- Sizes that are left out still count toward calling a link uneven. If only they saw damage, it's uneven.
- Where the totals alone are uneven, the upper bound comes from the smallest groups, unless the counts rule out a fade: a size clearly fails more than half the time, or more often for each of its bits than a smaller one. The bound is then about twice the largest share of checks that any size fails, and at most 1. If the spread is uneven too, the counts have to rule it out by more than a lopsided link would.
- Where only the spread shows that a link is uneven, it keeps the rate that its totals give, and their bounds widen to allow for a lopsided link.
- If a packet of an uneven link looks inverted, the upper bound goes up by the largest share of packets that could be. One that fails all 32 of its 13-bit groups always looks inverted.
- A meter only finds a move where it has at least two packets on each side of it.
- With payloads of up to 65,536 bytes, a tick takes under 5 ms at any memory.
