import ./eec { Code }
import ./layout { Layout, PayloadSize }
import ./simulation/tallies { read_totals }
import ./tally { PacketCount, Tally }

test "a link is beyond measurement if every size fails about half the time" {
  expect read_totals(100, [1280, 1600, 1590, 1620, 1600]) == :beyond_measurement
  expect read_totals(100, [1279, 1540, 1590, 1620, 1600]) is :measured(_)
  expect Tally.from_counts(64, 1, [1, 1, 2, 1, 1]).reading() == :beyond_measurement
}

test "a saturated size has no say in the estimate" {
  one = read_totals(100, [63, 124, 370, 1005, 1540])
  expect one is :measured(_)
  expect read_totals(100, [63, 124, 370, 1005, 1650]) == one
}

test "a saturated size only lifts an uneven estimate as far as its failed checks show" {
  // The smaller sizes have seen enough to outweigh it.
  :uneven(found) = read_totals(100, [320, 400, 500, 700, 1300]) else panic("not uneven")
  :uneven(worse) = read_totals(100, [320, 400, 500, 700, 1700]) else panic("not uneven")
  expect worse.rate == found.rate and worse.high == found.high

  // The smaller sizes have seen nothing.
  :uneven(lifted) = read_totals(100, [0, 0, 0, 0, 1600]) else panic("not uneven")
  expect 0.45 / 312.0 < lifted.rate <= 0.5 / 312.0
}

test "a lucky dip in one packet of noise isn't taken for a measurement" {
  expect read_totals(1, [15, 15, 8, 19, 22]) == :beyond_measurement
  expect read_totals(1, [14, 13, 15, 8, 16]) == :beyond_measurement
}

test "a burst that saturates one size is neither ignored nor taken for a dead link" {
  counts = each([16, 0, 0, 0, 0], [0, 0, 0, 0, 16])
  expect read_totals(1, counts) is :uneven(found) and found.rate > 0.0
}

test "smallest groups that fail three times in four are beyond measurement, whatever the rest do" {
  expect Tally.from_counts(48, 32, [24, 0, 24, 0, 24]).reading() == :beyond_measurement
  expect Tally.from_counts(48, 32, [23, 0, 23, 0, 23]).reading() is :uneven(_)

  // One flipped bit can do this.
  expect Tally.from_counts(48, 1, [1, 0, 0, 0, 0]).reading() == :too_few_packets
}

type Share = F64 where 0.0 <= it <= 1.0

fn expect_sound_reading(payload_size: PayloadSize, packets: PacketCount, shares: [Share]) {
  layout = Layout(payload_size)
  checks = layout.checks_per_level * packets
  counts = shares[..layout.levels].map(share => (share * F64(checks)).to_int_clamped(0, checks))
  match Tally.from_counts(payload_size, packets, counts).reading() {
    :measured(found) | :uneven(found) => {
      expect 0.0 <= found.low <= found.rate <= found.high <= 1.0
      expect (found.rate == 0.0) == (counts.sum() == 0)
    }
    :beyond_measurement => expect 10 * counts[0] >= 4 * checks
    :too_few_packets => expect checks < 32
  }
}

test "any counts give ordered bounds, and a rate of 0 only if no check failed" (
  packets: PacketCount,
  shares: [Share; 5],
) {
  expect_sound_reading(1500, packets, shares)
}

test "counts at any payload size give ordered bounds, and a rate of 0 only if no check failed" (
  payload_size: PayloadSize,
  packets: PacketCount,
  shares: [Share; 24],
) {
  expect_sound_reading(payload_size, packets, shares)
}

// Generated counts seldom agree on a rate, so they're nearly always uneven.
test "counts that one rate explains give ordered bounds, and a rate of 0 only if no check failed" {
  payload_size = each(1, 48, 64, 1500, 65_536, 1 << 48)
  packets = each(1, 32, 1000, 1 << 50)
  rate = each(0.0, 1e-25, 1e-12, 1e-6, 1e-3, 0.1, 0.27, 0.5)
  layout = Layout(payload_size)
  shares = List.filled_by(layout.levels, level => {
    Share(-(layout.group_bits(level) * (-2.0 * rate).log1p()).expm1() / 2.0)
  })

  expect_sound_reading(payload_size, packets, shares)
}

test "there's no estimate until each size has 32 checks" {
  expect Tally(1500).reading() == :too_few_packets
  expect Tally.from_counts(64, 15, [0; 5]).reading() == :too_few_packets
  expect Tally.from_counts(64, 16, [0; 5]).reading() is :measured(_)
  expect read_totals(1, [0; 5]) is :measured(_)
}

test "a tally with any packets that are known only by their totals is read by its totals" {
  counts = [64, 128, 411, 1495, 7432]
  var mixed = Tally.from_counts(1500, 999, counts)
  mixed.add(Code(1500, 1).inspect(Code(1500, 1).encode([0; 1500])))
  for tally in [Tally.from_counts(1500, 1000, counts), mixed, Tally.from_list(mixed.to_list())] {
    expect "{tally.reading()}" == "1.00e-3 (9.70e-4 to 1.55e-3)"
  }
}

fn read_one_undamaged(payload_size: PayloadSize) -> Text {
  code = Code(payload_size, 1)
  "{code.inspect(code.encode(List.filled(payload_size, u8(0)))).reading()}"
}

test read_one_undamaged {
  399 => "too few packets"
  400 => "no errors seen (under 1.03e-3)"
}
