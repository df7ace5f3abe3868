# Notes

## Open questions
- **How large is a "very large" group?** No bit is in two groups, so that checks are independent and the bounds can be trusted. The largest groups therefore share out whatever the smaller ones leave: 312 bits each in a 1,500-byte payload. Larger, overlapping groups would see no more, since every bit is checked already.
- **What is "about half"?** We take it to be 40% or more.
- **How sure are the bounds?** We take it that they should hold the true rate at least 95 times in 100.
- **On which links must the bounds hold?** No code can manage all of them, since two flips in a group cancel. We take rule 5 to cover any link whose rate changes from packet to packet, up to pure noise, as when it loses whole packets. For bursts and inverted packets, it's only met where the counts rule out a fade, and some never do (README.md has the figures). Always taking the upper bound from the size that fails most would cover those too, but would put it at hundreds of times the rate on a steady link.
- **May a size that fails about half the time raise an uneven rate?** The spec says to leave it out. We let it raise the rate to the flips that its failures prove, since otherwise damage that only the largest groups saw would read as no errors.
- **Should a wrong seed always show?** The seed only moves bits between groups, so zeros pass under any seed. With 40 bytes of data padded to 1,500, a wrong seed makes a perfect link read as 2e-2. Drawing the trailer's inverted bits from the seed would show it, but would change the format.
- **Is a wide upper bound acceptable?** A tally's counts can't rule out a packet or two of pure noise, so even on a steady link the upper bound is often 1.2 to 3 times the rate, and much more for a few small packets. A tally that also counted its worst packets could do better, but the towers would have to exchange more than `packets` and `counts()`.
- **How soon must a stuck receiver show?** Payloads of 1 to 24 and 32 to 49 bytes have one check of each size, so a packet of all zeros or all ones fails the same checks as a packet with one to three flips. We wait for 32 packets there, so that one flip can't make a link look dead. A fault that flips the smallest group's bit in every packet still does. A receiver that's stuck on another pattern, such as 0x55, may not read as beyond measurement, and at 20 bytes it reads as clean for about one seed in 20.

## Rules that must always hold
1. An undamaged packet shows no failed checks, whatever it carries.
2. The checks that fail depend on the damage alone, and never on the payload.
3. Tallies from separate batches add up to exactly the tally of all their packets.
4. A group size that fails about half the time is left out of the estimate. If all do, I'm told only that the link is beyond measurement.
5. A bad link never reads as a good one, and the true error rate is nearly always within the bounds.
6. The checks cost me only a few percent of extra bits.

## Other rules
- A packet's trailer is part of the format: the draws from the seed, the order of the checks and the inverting of every other one mustn't change, or the two ends of a link won't agree.
- A receiver that puts out only zeros or only ones reads as beyond measurement, and not as a perfect link. Payloads of 1 to 24 and 32 to 49 bytes have too few packets until there are 32.
- If the smallest groups fail 75% of the time or more, in at least 32 checks, the link is beyond measurement whatever the other sizes show.
- A reading never gives a rate of 0 if any check failed. If only sizes that were left out saw damage, it's uneven.
- Sizes that are left out still count toward calling a link uneven, and toward the least that an uneven estimate can be. They never lower its rate, and raise it to no more than one flip for each failed check.
- An uneven reading's upper bound comes from the smallest groups, unless the counts rule out a fade: a size clearly fails more than half the time, or more often for each of its bits than a smaller one. The bound is then about twice the largest share of checks that any size fails, and at most 1.
- If every size fails about half the time, the link is beyond measurement even with fewer than 32 checks of each. An empty tally has too few packets.
- Up to seven spare bits at the end of a short trailer aren't checked.
- A payload has at least one byte. Under 8 bytes, the seed makes no difference.
