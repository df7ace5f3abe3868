# Notes

## Rules that must always hold
1. An undamaged packet shows no failed checks, whatever it carries.
2. The checks that fail depend on the damage alone, and never on the payload.
3. Tallies from separate batches add up to exactly the tally of all their packets, in any order or grouping, and in all that they keep.
4. A group size that fails about half the time, which is 40% or more, is left out of the estimate. If all do, I'm told only that the link is beyond measurement.
5. A bad link never reads as a good one, however long I watch it, and the true error rate is within the bounds at least 95 times in 100. That covers steady links, fades up to pure noise, and the inverted packets of rule 7. Bursts, other inversions, other lopsided links than those below and other stuck patterns than zeros or ones are limits, which README.md gives.
6. The checks cost me only a few percent of extra bits.
7. A few lost or inverted packets don't pass for a steady link. Take from ten packets to the most that a tally holds, with payloads of 500 bytes or more, on a link whose usual rate is at most 1e-2. If from one to half of them are inverted or lost to pure noise, the reading is uneven and its bounds hold the mean rate, at least 95 times in 100.
8. The packet format stays, byte for byte, or the two ends of a link won't agree. That includes the draws from the seed, the order of the checks, the inverting of every other one, and the spare bits.
9. A meter's tally is exactly the sum of the ticks in its span, in all that a tally keeps. A tick that has left leaves no trace in it.
10. If one reading is better than another, that one is worse than it, and none is better than itself.
11. A repeater's change never counts as damage, and never hides any. The packet fails just the checks that it failed before, even for damage in the bytes that were written over, so the far tower reads the whole route.
12. After a repeater's change, the payload has its bytes at its offset, and all the other bytes are as they were. A change that's refused leaves the whole packet as it was.
13. A meter never says "worse" while its best's tick is in its span.

## Other rules
- Groups don't overlap, so the largest share out whatever bits the smaller ones leave.
- A wrong seed needn't always show. README.md's warning is enough.
- On a steady link of 1,500-byte payloads, both bounds are within 15% of the rate, 95 times in 100, from 20,000 packets at 1e-5, 2,000 at 1e-4, or 300 at 1e-3 or 0.02.
- A steady link whose bits are alike stays measured, with bounds that hold, 95 times in 100, at any payload size and up to the largest tally.
- A link is steady even if it's lopsided, with a byte's bits flipped independently in the ratios 1, 2, 1, 2, 1, 2, 1, 2 or 1, 2, 4, 8, 1, 2, 4, 8. With whole tallies of 1,500-byte payloads, at a mean of 1e-5 to 0.02, its bounds hold the mean 95 times in 100 over drawn seeds, in a run of any length. From the packets that the 15% needs, it's as often measured, with both bounds within 25% of the mean.
- A tally's size doesn't grow with its packets. It can be sent whole, as a short list of integers. A list of the wrong length, or with a number out of range, is refused.
- A tally that includes any packets known only by their totals is read by its totals alone.
- A receiver that puts out only zeros or only ones reads as beyond measurement, and not as a perfect link. Payloads of 1 to 24 and 32 to 49 bytes have one check of each size, and so too few packets until there are 32.
- If the smallest groups fail 75% of the time or more, in at least 32 checks, the link is beyond measurement whatever the other sizes show.
- A reading never gives a rate of 0 if any check failed. If only sizes that were left out saw damage, it's uneven.
- Sizes that are left out still count toward calling a link uneven, and toward the least that an uneven estimate can be. They never lower its rate, and raise it to no more than one flip for each failed check.
- Where the totals alone are uneven, the upper bound comes from the smallest groups, unless the counts rule out a fade: a size clearly fails more than half the time, or more often for each of its bits than a smaller one. The bound is then about twice the largest share of checks that any size fails, and at most 1. If the spread is uneven too, the counts have to rule it out by more than a lopsided link would.
- Where only the spread shows that a link is uneven, it keeps the rate that its totals give, and their bounds widen to allow for a lopsided link.
- In both cases, if a packet looks inverted, the upper bound goes up by the largest share of packets that could be. One that fails all 32 of its 13-bit groups always looks inverted, though in billions of lost packets some do that by luck.
- Payloads of under 400 bytes are read by their totals alone.
- If every size fails about half the time, the link is beyond measurement even with fewer than 32 checks of each. An empty tally has too few packets.
- Up to seven spare bits at the end of a short trailer aren't checked. The sender always sets them to those bits of 0x55, and a repeater passes them on as they came.
- A repeater may write any part of the payload, from no bytes to all of it, any number of times. It's refused for the packet's size first. Otherwise it's refused if the offset is negative, or the bytes would end past the payload. The two refusals can be told apart, and printed.
- A payload has at least one byte. Under 8 bytes, the seed makes no difference.
- A meter has a memory of 1 to 10,000 ticks, and uses the newest ones. After a tick, its span is at least 1, at most the memory, and at most one more than before.
- A tick with another payload size, or over 2^36 packets, is refused. It changes nothing, and takes no number.
- After three empty ticks in a row, no earlier tick stays in the span.
- Given whole tallies, a meter does each of these at least 95 times in 100. All but the first are for 1,500-byte payloads and 100 packets a tick.
  - Over 600 ticks of a steady link, of any payload size and with packets in every tick, no tick leaves the span except by age.
  - After 20 steady ticks or more, every tick from before a step has left within 3 ticks if it's tenfold or more, between 1e-5 and pure noise, and within 10 if it's twofold, between 1e-4 and 0.1.
  - While the rate drifts by up to 5% a tick, between 1e-4 and 1e-2, the estimate is within a factor of 1.5 of that tick's rate.
  - At a usual rate of 1e-5 to 1e-2, with one packet in 1,000 lost or inverted, it settles as on a steady link, and follows a tenfold step within 10 ticks.
- A reading with an estimate is better than another if its upper bound is under the other's lower bound, or under 0.2 if the other is beyond measurement. Worse is the reverse, and all else is unclear. So are two made-up estimates that are each under the other, for the sake of rule 10.
- A meter's best is the reading with the lowest upper bound that it has given, and the earliest wins a tie. It outlasts the memory. The comparison is unclear with no best, or while the best's tick is in the span. Once that tick has left, for any reason, the present reading is compared with the best.
- A tick takes under 5 ms at any memory, and a full meter stops growing.
- A meter only finds a move where it has at least two packets on each side of it.
