# Reviews

## 2027-01-08, at 9a25d39
Two bugs, both in very long runs. None was found in encoding, repeaters or the meter's search for a move.

### Bugs
**1. In a long run, a link that loses and inverts packets gets an upper bound far under its true rate.**
- Input: with `Code(1500, 2027)`, inspect and add real packets. Of every four, two are undamaged, one is pure noise, and one has every bit inverted. Go on to 430 million packets, which takes a minute to run, and 90 minutes on a 1 Gbit/s link. This rebuilds the tally that they gave:
  ```stet
  Tally.from_list([
    1500, 430000000, 1, 55,
    1719971347, 1720003966, 5159938872, 5159995620, 1720030486,
    28379026093, 28380092508, 138458074996, 138459879134, 28381202082,
    31, 31, 32, 32, 31,
  ]).reading()
  ```
- Right answer: uneven, with bounds that hold the mean rate of 0.375. Rules 5 and 7 in NOTES.md, and "Lost or inverted packets" in README.md, promise that for ten packets or more.
- What it did: `uneven, roughly 6.70e-2 (2.96e-3 to 1.25e-1)`. At 429 million packets, the upper bound was still 6.78e-1. The reading now compares as `:better` than that of a steady link at 0.15. A meter that got these packets, a million a tick, took it for a new best at tick 430.
- With drawn counts, it missed in 400 runs of 400 at 10^9 packets, for payloads of 500, 512 and 1,500 bytes and usual rates of 0, 1e-4 and 1e-2. So it did with 20% lost and 10% inverted.
- It needs no lost packets. With one in 80 inverted at a usual rate of 1e-2, the mean is 2.2e-2. Drawn counts gave an upper bound of 4.60e-2 at 2 billion packets, and 1.98e-2 at 3 billion.

**2. At some payload sizes, a steady link turns uneven if it runs long enough.** This one is minor, since the bounds still hold.
- Input: 402-byte payloads at a steady 1e-2, for 20 billion packets, or 19 hours at 1 Gbit/s. These are the expected counts for the groups that `Code(402, 2027)` deals, with no luck in them:
  ```stet
  Tally.from_counts(402, 20_000_000_000, [12672000000, 24842188800, 73912835437, 263114496454]).reading()
  ```
- Right answer: measured, as it is at 10 billion packets: `1.00e-2 (1.00e-2 to 1.00e-2)`. README.md says that uneven means no single rate explains the counts, and here one does.
- What it did: `uneven, roughly 1.00e-2 (5.60e-3 to 1.98e-2)`. Whole tallies with drawn counts were uneven in 0 runs of 400 at 10^9 packets, 114 at 10^10, and all 400 at 10^11. Payloads of 201, 399 and 510 bytes do it too, and 1,502 and 2,047 by 2^50 packets. Those of 400, 512 and 1,500 didn't.

### Known gaps, for the owner to decide
README.md or NOTES.md names each of these, but a crew could be misled by them. Unless a row says otherwise, it's for 2,000 real packets with 1,500-byte payloads, and the seed 2027.

| Case | True rate | Reading |
|-|-|-|
| A receiver stuck on 0x55, with 1,000 payloads of 8 bytes | a dead link | `no errors seen (under 8.30e-4)` |
| Ten packets, all inverted, with noise on top | 0.9 | `1.18e-1 (9.36e-2 to 2.38e-1)` |
| One packet in 10 inverted, at a usual rate of 0.1 | 0.18 | `1.00e-1 (9.84e-2 to 1.06e-1)` |
| One in 100 inverted, at 1e-2, with 256-byte payloads | 1.98e-2 | `1.04e-2 (1.01e-2 to 1.14e-2)` |
| The same at 1,500 bytes, known only by its totals | 1.98e-2 | `1.05e-2 (1.03e-2 to 1.12e-2)` |
| A one-byte burst somewhere in each packet | 3.33e-4 | `uneven, roughly 3.66e-4 (3.55e-4 to 3.89e-4)` |
| A repeater with the seed 2028 writes nine bytes | 0 | `uneven, roughly 2.80e-3 (1.77e-3 to 1.00e0)` |
| One packet with a 25-byte payload | 0.1 | `beyond measurement` in 80 runs of 1,000, though README.md gives that as over about 28% |
| A meter at 1e-5, with every tenth tick pure noise, nine ticks after the last of those | 0.05 in the long run | `9.62e-6 (7.40e-6 to 1.25e-5)` |
| A meter's best, after 10 ticks at 1e-12 and then 30 at 1e-8, with 100 packets in each | | The best is the last tick at 1e-8, off the peak |

### What was tried
All of it was through callers that aren't committed.
- **Packets.** For every payload size from 1 to 700, and nine larger ones: each bit flipped in turn, and receivers stuck on zeros and on ones. The seeds included 0 and the largest.
- **Repeaters.** At those sizes, 50 noisy hops with writes at drawn places, against the same route with no writes. Refusals at the payload's edges, and at the smallest and largest integers.
- **Bounds.** Drawn counts with a known rate: steady links from 0 to pure noise, with payloads of 1 to 2^48 bytes and 1 to 2^50 packets; fades of many depths and lengths; and the edges of rule 7.
- **Lists.** 200,000 tally lists with one number changed. None panicked, and none that was accepted gave bounds out of order.
- **Meters.** Steps at the promised limits, with strays and with short memories; drifts that turn back; steady links with 1 to 2^36 packets a tick; and the demo. With a full memory, a tick took 0.9 ms at 1,500 bytes, and 3.7 ms at 2^48.
