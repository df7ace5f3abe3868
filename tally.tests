import ./eec { Code }
import ./tests/helpers { TestedSize, flipped, random_bytes }

test "tallies add count by count" {
  var tally = Tally(1500)
  expect tally.is_clean() and tally.checks() == 0
  tally.add(Tally.from_counts(1500, 2, [0, 1, 2, 9, 64]))
  tally.add(Tally.from_counts(1500, 3, [1, 0, 4, 7, 40]))
  expect tally.packets == 5 and tally.checks() == 160
  expect tally.counts() == [1, 1, 6, 16, 104]
  expect not tally.is_clean()
  expect tally.evidence()[3] == Evidence { group_bits: 49.0, checks: 160, failed: 16 }
}

test "batches add up to the tally of all their packets" (damages: [List<u16>], cut: u8) {
  code = Code(200, 5)
  var whole = Tally(200), first = Tally(200), second = Tally(200)
  for index, damage in damages {
    one = code.inspect(flipped(code.encode(random_bytes(200, u64(index))), damage))
    whole.add(one)
    if index < cut { first.add(one) } else { second.add(one) }
  }

  second.add(first)
  expect second == whole and whole.packets == damages.size
}

test "a tally keeps each size's worst count, and the sum of its squares" (damages: [List<u16>]) {
  code = Code(each(20, 200, 1500), 5)
  sent = code.encode(random_bytes(code.payload_size(), 1))
  singles = damages.map(damage => code.inspect(flipped(sent, damage)))
  var whole = Tally(code.payload_size())
  for one in singles { whole.add(one) }
  expect whole.has_spread
  for level in 0..whole.layout.levels {
    counts = singles.map(one => one.counts()[level])
    expect whole.worst[level] == (counts.max() else 0)
    expect whole.squares[level] == counts.sum(count => count * count)
  }
}

test "any packets that are known only by their totals leave a tally with just its totals" {
  noisy = Code(1500, 1).inspect([0; 1520])
  totals = Tally.from_counts(1500, 1, [0, 1, 2, 3, 4])
  (first, second) = each((noisy, totals), (totals, noisy))
  var sum = copy first
  sum.add(second)
  expect sum == Tally.from_counts(1500, 2, [16, 17, 18, 19, 20])
}

test "adding the totals of no packets leaves a tally whole" {
  noisy = Code(1500, 1).inspect([0; 1520])
  var sum = Tally.from_counts(1500, 0, [0; 5])
  sum.add(noisy)
  expect sum == noisy
}

test "a tally for another payload size is refused, and changes nothing" {
  var tally = Tally(1500)
  expect tally.add(Tally.from_counts(1501, 1, [0, 0, 0, 0, 1])) fails :different_payload_sizes
  expect tally == Tally(1500)
}

test "a tally fills to its limit and no further" {
  most = 32 * (max_packets - 1)
  one = Tally.from_counts(1500, 1, [32; 5])
  var tally = Tally.from_counts(1500, max_packets - 1, [most; 5])
  tally.add(one)
  expect tally.add(one) fails :too_many_packets
  expect tally == Tally.from_counts(1500, max_packets, [most + 32; 5])
}

test "counts that no packets could give are refused" {
  expect Tally.from_counts(1500, 1, [0, 0, 0, 0, 33]) fails :impossible_counts
  expect Tally.from_counts(1500, 1, [-1, 0, 0, 0, 0]) fails :impossible_counts
  expect Tally.from_counts(1500, 1, [0, 0, 0, 0]) fails :impossible_counts
  expect Tally.from_counts(1500, -1, [0; 5]) fails :impossible_counts
  expect Tally.from_counts(1500, max_packets + 1, [0; 5]) fails :too_many_packets
}

test "a tally's refusals print as sentences" {
  expect "{TallyError.different_payload_sizes}" == "the tallies are for payloads of different sizes"
  expect "{TallyError.too_many_packets}" == "a tally holds at most 2^50 packets"
  expect "{TallyError.impossible_counts}" == "no packets could give those counts"
}

test "a tally of totals alone can be rebuilt from its counts" (
  payload_size: PayloadSize,
  packets: PacketCount,
  draws: [Size; max_levels],
) {
  layout = Layout(payload_size)
  counts = draws[..layout.levels].map(draw => draw % (packets * layout.checks_per_level + 1))
  tally = Tally.from_counts(payload_size, packets, counts)
  expect tally.counts() == counts
  expect Tally.from_counts(payload_size, tally.packets, tally.counts()) == tally
}

// Three packets, whose largest groups had 1, 2 and 4 failures.
const three_packets: List<Int> = [1500, 3, 1, 1, 0, 1, 0, 2, 7, 0, 1, 0, 4, 21, 0, 1, 0, 2, 4]

test "a list has the header, the totals, the squares and the worst counts" {
  tally = Tally.from_list(three_packets)
  expect tally.layout.payload_size == 1500 and tally.packets == 3 and tally.has_spread
  expect tally.counts() == [0, 1, 0, 2, 7] and tally.squares[4] == 21 and tally.worst[4] == 4
  expect tally.to_list() == three_packets
}

test "a tally that's sent whole is the same tally" (size: TestedSize, damages: [List<u16>]) {
  code = Code(size, 5)
  var whole = Tally(size)
  for damage in damages {
    whole.add(code.inspect(flipped(code.encode(random_bytes(size, 1)), damage)))
  }

  totals = Tally.from_counts(size, whole.packets, whole.counts())
  expect Tally.from_list(whole.to_list()) == whole
  expect Tally.from_list(totals.to_list()) == totals
}

test "the fullest tally can be sent whole, in a list no longer than an empty one's" {
  code = Code(1500, 1)
  var packet = code.encode([0; 1500])
  for edit byte in packet[1500..] { byte = ~byte }
  var full = code.inspect(packet)
  for _ in 0..50 { full.add(full) }
  expect full.squares[..5] == [1 << 60; 5]
  expect Tally.from_list(full.to_list()) == full
  expect full.to_list().size == Tally(1500).to_list().size
}

test "a list of the wrong length is refused" {
  size = each(0..40)
  if size != three_packets.size {
    numbers = List.filled_by(size, at => three_packets.get(at) else 0)
    expect Tally.from_list(numbers) fails :impossible_counts
  }
}

test "a list with a number that's out of range is refused" {
  var numbers = copy three_packets
  at = each(0..numbers.size)
  numbers[at] = each(-1, Int.min_value(), max_packets + 1, Int.max_value())
  if at == 1 and numbers[at] > 0 {
    expect Tally.from_list(numbers) fails :too_many_packets
  } else {
    expect Tally.from_list(numbers) fails :impossible_counts
  }
}

test "a list whose numbers contradict each other is refused" {
  (packets, has_spread, failed, squares, worst) = each(
    (3, 2, 7, 21, 4),
    (3, 0, 7, 21, 0),
    (3, 0, 7, 0, 4),
    (0, 0, 0, 0, 0),
    (3, 1, 7, 0, 0),
    (3, 1, 7, 14, 2),
    (3, 1, 7, 64, 8),
    (3, 1, 33, 1089, 33),
    (3, 1, 7, 15, 4),
    (3, 1, 7, 29, 4),
    (9, 1, 7, 6, 1),
  )

  var numbers: List<Int> = [1500, packets, has_spread, 0]
  for last in [failed, squares, worst] { numbers.extend([0, 0, 0, 0, last]) }
  expect Tally.from_list(numbers) fails :impossible_counts
}

test "a list is refused if its worst pair doesn't match the two smallest sizes" {
  var numbers = copy three_packets
  numbers[3] = each(0, 2)
  expect Tally.from_list(numbers) fails :impossible_counts

  var totals = Tally.from_counts(1500, 3, [0, 1, 0, 2, 7]).to_list()
  totals[3] = 1
  expect Tally.from_list(totals) fails :impossible_counts
}

test "a damaged list is refused, or gives a tally with just those numbers" (edits: [(u8, Int)]) {
  var numbers = copy three_packets
  for (at, number) in edits { numbers[at % numbers.size] = number }
  tally = Tally.from_list(numbers) catch _ { return }
  expect tally.to_list() == numbers
}
