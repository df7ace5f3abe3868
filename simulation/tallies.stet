// Makes tallies from counts, with no packets behind them.

import eec { PayloadSize, Reading, Tally }

// What a whole tally keeps for one group size.
pub data Level { failed: Int, squares: Int, worst: Int }

pub fn from_levels(
  payload_size: PayloadSize,
  packets: Int,
  levels: [Level],
  worst_pair: Int,
) -> Tally {
  header: List<Int> = [payload_size, packets, 1, worst_pair]
  failed = levels.map(level => level.failed)
  squares = levels.map(level => level.squares)
  worst = levels.map(level => level.worst)
  Tally.from_list(header + failed + squares + worst)
}

// Packets with 1,500-byte payloads, which each had these counts.
pub fn copies_of(counts: [Int], packets: Int) -> Tally {
  levels = counts.map(count => {
    Level { failed: packets * count, squares: packets * count * count, worst: count }
  })

  from_levels(1500, packets, levels, counts[0] + counts[1])
}

pub fn undamaged(packets: Int) -> Tally { copies_of([0; 5], packets) }

pub fn lost_packet() -> Tally { copies_of([16; 5], 1) }

pub fn inverted_packet() -> Tally { copies_of([0, 0, 32, 32, 0], 1) }

// 300 packets with 1,500-byte payloads, at a steady 1e-3.
pub fn steady_tally() -> Tally {
  Tally.from_list([
    1500, 300, 1, 3, 19, 38, 123, 448, 2229, 21, 42, 171, 1100, 18271, 2, 2, 3, 6, 15,
  ])
}

pub fn totals_of(tally: Tally) -> Tally {
  Tally.from_counts(tally.layout.payload_size, tally.packets, tally.counts())
}

// The groups have 2, 4, 13, 49 and 312 bits, and each packet has 32 of each.
pub fn read_totals(packets: Int, counts: [Int]) -> Reading {
  Tally.from_counts(1500, packets, counts).reading()
}

pub fn sum_of(batches: [Tally]) -> Tally {
  var total = Tally(batches[0].layout.payload_size)
  for batch in batches { total.add(batch) }
  total
}
