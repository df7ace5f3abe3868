# Reviews
The four bugs below have since been fixed, and so has the gap in which a still dish that loses packets is called `:worse` within the meter's memory.

## 2027-01-08, at 9a25d39
Two bugs, both in very long runs. None was found in encoding, repeaters or the meter's search for a move.

### Bugs
**1. In a long run, a link that loses and inverts packets gets an upper bound far under its true rate.**
- Input: with `Code(1500, 2027)`, inspect and add real packets. Of every four, two are undamaged, one is pure noise, and one has every bit inverted. Go on to 430 million packets, which takes a minute to run, and 90 minutes on a 1 Gbit/s link. This rebuilds the tally that they gave:
  ```stet
  Tally.from_list([
    1500, 430000000, 1, 55,
    1719971347, 1720003966, 5159938872, 5159995620, 1720030486,
    28379026093, 28380092508, 138458074996, 138459879134, 28381202082,
    31, 31, 32, 32, 31,
  ]).reading()
  ```
- Right answer: uneven, with bounds that hold the mean rate of 0.375. Rules 5 and 7 in NOTES.md, and "Lost or inverted packets" in README.md, promise that for ten packets or more.
- What it did: `uneven, roughly 6.70e-2 (2.96e-3 to 1.25e-1)`. At 429 million packets, the upper bound was still 6.78e-1. The reading now compares as `:better` than that of a steady link at 0.15. A meter that got these packets, a million a tick, took it for a new best at tick 430.
- With drawn counts, it missed in 400 runs of 400 at 10^9 packets, for payloads of 500, 512 and 1,500 bytes and usual rates of 0, 1e-4 and 1e-2. So it did with 20% lost and 10% inverted.
- It needs no lost packets. With one in 80 inverted at a usual rate of 1e-2, the mean is 2.2e-2. Drawn counts gave an upper bound of 4.60e-2 at 2 billion packets, and 1.98e-2 at 3 billion.

**2. At some payload sizes, a steady link turns uneven if it runs long enough.** This one is minor, since the bounds still hold.
- Input: 402-byte payloads at a steady 1e-2, for 20 billion packets, or 19 hours at 1 Gbit/s. These are the expected counts for the groups that `Code(402, 2027)` deals, with no luck in them:
  ```stet
  Tally.from_counts(402, 20_000_000_000, [12672000000, 24842188800, 73912835437, 263114496454]).reading()
  ```
- Right answer: measured, as it is at 10 billion packets: `1.00e-2 (1.00e-2 to 1.00e-2)`. README.md says that uneven means no single rate explains the counts, and here one does.
- What it did: `uneven, roughly 1.00e-2 (5.60e-3 to 1.98e-2)`. Whole tallies with drawn counts were uneven in 0 runs of 400 at 10^9 packets, 114 at 10^10, and all 400 at 10^11. Payloads of 201, 399 and 510 bytes do it too, and 1,502 and 2,047 by 2^50 packets. Those of 400, 512 and 1,500 didn't.

### Known gaps, for the owner to decide
README.md or NOTES.md names each of these, but a crew could be misled by them. Unless a row says otherwise, it's for 2,000 real packets with 1,500-byte payloads, and the seed 2027.

| Case | True rate | Reading |
|-|-|-|
| A receiver stuck on 0x55, with 1,000 payloads of 8 bytes | a dead link | `no errors seen (under 8.30e-4)` |
| Ten packets, all inverted, with noise on top | 0.9 | `1.18e-1 (9.36e-2 to 2.38e-1)` |
| One packet in 10 inverted, at a usual rate of 0.1 | 0.18 | `1.00e-1 (9.84e-2 to 1.06e-1)` |
| One in 100 inverted, at 1e-2, with 256-byte payloads | 1.98e-2 | `1.04e-2 (1.01e-2 to 1.14e-2)` |
| The same at 1,500 bytes, known only by its totals | 1.98e-2 | `1.05e-2 (1.03e-2 to 1.12e-2)` |
| A one-byte burst somewhere in each packet | 3.33e-4 | `uneven, roughly 3.66e-4 (3.55e-4 to 3.89e-4)` |
| A repeater with the seed 2028 writes nine bytes | 0 | `uneven, roughly 2.80e-3 (1.77e-3 to 1.00e0)` |
| One packet with a 25-byte payload | 0.1 | `beyond measurement` in 80 runs of 1,000, though README.md gives that as over about 28% |
| A meter at 1e-5, with every tenth tick pure noise, nine ticks after the last of those | 0.05 in the long run | `9.62e-6 (7.40e-6 to 1.25e-5)` |
| A meter's best, after 10 ticks at 1e-12 and then 30 at 1e-8, with 100 packets in each | | The best is the last tick at 1e-8, off the peak |

### What was tried
All of it was through callers that aren't committed.
- **Packets.** For every payload size from 1 to 700, and nine larger ones: each bit flipped in turn, and receivers stuck on zeros and on ones. The seeds included 0 and the largest.
- **Repeaters.** At those sizes, 50 noisy hops with writes at drawn places, against the same route with no writes. Refusals at the payload's edges, and at the smallest and largest integers.
- **Bounds.** Drawn counts with a known rate: steady links from 0 to pure noise, with payloads of 1 to 2^48 bytes and 1 to 2^50 packets; fades of many depths and lengths; and the edges of rule 7.
- **Lists.** 200,000 tally lists with one number changed. None panicked, and none that was accepted gave bounds out of order.
- **Meters.** Steps at the promised limits, with strays and with short memories; drifts that turn back; steady links with 1 to 2^36 packets a tick; and the demo. With a full memory, a tick took 0.9 ms at 1,500 bytes, and 3.7 ms at 2^48.

## 2027-01-08, a second look, at 52b3e3e
Two more bugs, both on steady links where some bits of a byte are flipped more often than others, as the bits of a QAM symbol are. The code hasn't changed, so the two above are still open.

In these links, every packet has the same rate and each bit is flipped independently. README.md and NOTES.md don't say that a steady link must treat all bits alike, and the limits in rule 5 don't name this. If the owner means to leave such links out, both should say so.

Unless it says otherwise, each case has real packets from `Code(1500, 2027)`. Bit 0 is a byte's lowest.

### Bugs
**1. A good, steady link gets an upper bound hundreds of times its rate, once it has run for a while.**
- Input: 3 million packets, which is 36 seconds at 1 Gbit/s. Each byte's odd bits are flipped twice as often as its even ones, for a mean rate of 1e-4. This rebuilds one run's tally:
  ```stet
  Tally.from_list([
    1500, 3000000, 1, 3, 18638, 39327, 125103, 471430, 2902786,
    18748, 39821, 130153, 543418, 5623770, 2, 3, 4, 4, 9,
  ]).reading()
  ```
- Right answer: both bounds within 15% of 1e-4, which README.md and NOTES.md promise for a steady link from 2,000 packets on.
- What it did: `uneven, roughly 1.01e-4 (9.75e-5 to 6.06e-2)`, which compares as `:unclear` against a steady link at 1e-2. The upper bound was over 100 times the rate in 40 runs of 40, and in none of 40 with all bits alike.
- A meter does it too, with the dish still. With the seed 12, a mean of 1e-3, 100 packets a tick and a memory of 600, it read `1.01e-3 (9.83e-4 to 1.06e-3)` at tick 10, and `uneven, roughly 1.00e-3 (7.85e-4 to 4.66e-1)` at tick 600. Of the seeds 1 to 100, the upper bound ended over 0.1 for 19, and for 55 with the ratios of bug 2.

**2. A steady link's measured bounds miss its rate 70 times in 100.** This one is minor, since they miss by only a few percent.
- Input: 2,000 packets at a mean rate of 1e-2. Bits 0 to 7 of each byte are flipped in the ratios 1, 2, 4, 8, 1, 2, 4, 8, as with Gray-coded 256-QAM. In this run, 1.001e-2 of the bits were flipped:
  ```stet
  Tally.from_list([
    1500, 2000, 1, 7, 1323, 2669, 7552, 20470, 31986,
    2123, 6037, 35176, 223188, 527154, 3, 6, 11, 19, 26,
  ]).reading()
  ```
- Right answer: bounds that hold the rate at least 95 times in 100, by rule 5.
- What it did: `1.04e-2 (1.02e-2 to 1.06e-2)`. The bounds missed in 704 runs of 1,000, and in 6 with all bits alike. With a new seed for each run, they missed in 25 of 200, on either side.

### More gaps, for the owner to decide
These break no written rule, but a crew could be misled by them. Meters have 100 packets a tick, and a memory of 600 unless a row gives another.

| Case | What happened |
|-|-|
| A still dish at 1e-5 loses one packet in 1,000, which README.md says isn't a move. | The meter said `:worse` in 96 runs of 100, and on 72% of all their ticks, so README.md's example would print "Past the peak". Each run had 600 ticks. |
| The same with no lost packets, and a memory of 10. | It said `:worse` in 65 runs of 100, on 0.7% of the ticks. With a memory of 600, it never did. |
| The link steps from pure noise to 1e-5 partway through a tick. Ten ticks later, it goes past the peak to 1e-4 for ten more. | In 60 runs of 1,000, the mixed tick stayed, the best ended off the peak, and the meter never said `:worse`. With five noisy packets in that tick, the peak read `uneven, roughly 1.19e-3 (3.84e-5 to 3.12e-3)`. |
| A link at 1e-2 starts to lose half of its packets, for a mean of 0.255. | The meter never said `:worse` in 20 ticks. It read `uneven, roughly 1.53e-1 (4.58e-3 to 2.63e-1)`, so its lower bound fell as the link got worse. |
| Of 2,000 packets at 1e-4, one in 100 is inverted from byte 150 to its end, for a mean of 9.1e-3. | `uneven, roughly 4.74e-4 (1.41e-4 to 1.10e-3)`, with a miss in 100 runs of 100. The rate is 8 times `high`, where README.md's figure for an inverted span is up to 2.2. |

### What was tried
All of it was through callers that aren't committed, and found nothing beyond the above.
- **As a user gets it.** README.md's examples, in a new program after `stet add`. Native, JavaScript and WebAssembly builds gave the same trailers, lists and readings, at eight payload sizes.
- **Packets.** Encoding, inspecting and rewriting payloads of 1 MB to 100 MB. Stamping and rewriting a packet inside a larger buffer.
- **Other damage.** Flips in adjacent pairs, a fault in one bit of each byte, which shows both bugs too, and inversions that start partway through a packet.
- **Bounds, with drawn counts.** A search for a weak spot among 49,000 fades, and 17,000 links under rule 7, with up to 3,000 packets. Rayleigh and log-normal fading. The 15% promise, 4,000 times at each of its limits.
- **Meters, with drawn counts.** Steps soon after another move, and after 2,000 steady ticks, with and without strays. A swaying mast. Turns that end just past the factor of 1.5, after rests of up to 9,990 ticks, where the worst missed 2 times in 100.
