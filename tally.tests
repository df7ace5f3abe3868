test "tallies add count by count" {
  var tally = Tally(1500)
  expect tally.is_clean() and tally.checks() == 0
  tally.add(Tally.from_counts(1500, 2, [0, 1, 2, 9, 64]))
  tally.add(Tally.from_counts(1500, 3, [1, 0, 4, 7, 40]))
  expect tally.packets == 5 and tally.checks() == 160
  expect tally.counts() == [1, 1, 6, 16, 104]
  expect not tally.is_clean()
  expect tally.evidence()[3] == Evidence { group_bits: 49.0, checks: 160, failed: 16 }
}

test "a tally for another payload size is refused, and changes nothing" {
  var tally = Tally(1500)
  expect tally.add(Tally.from_counts(1501, 1, [0, 0, 0, 0, 1])) fails :different_payload_sizes
  expect tally == Tally(1500)
}

test "a tally fills to its limit and no further" {
  most = 32 * (max_packets - 1)
  one = Tally.from_counts(1500, 1, [32; 5])
  var tally = Tally.from_counts(1500, max_packets - 1, [most; 5])
  tally.add(one)
  expect tally.add(one) fails :too_many_packets
  expect tally == Tally.from_counts(1500, max_packets, [most + 32; 5])
}

test "counts that no packets could give are refused" {
  expect Tally.from_counts(1500, 1, [0, 0, 0, 0, 33]) fails :impossible_counts
  expect Tally.from_counts(1500, 1, [-1, 0, 0, 0, 0]) fails :impossible_counts
  expect Tally.from_counts(1500, 1, [0, 0, 0, 0]) fails :impossible_counts
  expect Tally.from_counts(1500, -1, [0; 5]) fails :impossible_counts
  expect Tally.from_counts(1500, max_packets + 1, [0; 5]) fails :too_many_packets
}

test "a tally that's rebuilt from its counts is the same tally" (
  payload_size: PayloadSize,
  packets: PacketCount,
  draws: [Size; max_levels],
) {
  layout = Layout(payload_size)
  counts = draws[..layout.levels].map(draw => draw % (packets * layout.checks_per_level + 1))
  tally = Tally.from_counts(payload_size, packets, counts)
  expect tally.counts() == counts
  expect Tally.from_counts(payload_size, tally.packets, tally.counts()) == tally
}
