import ./eec { Code }
import ./layout { Layout }
import ./simulation/tallies {
  copies_of, inverted_packet, lost_packet, steady_tally, sum_of, totals_of,
}
import ./tally { PacketCount, Tally }

// The groups have 2, 4, 13, 49 and 312 bits, and each packet has 32 of each.
fn reading_of(packets: Int, counts: [Int]) -> Reading {
  Tally.from_counts(1500, packets, counts).reading()
}

test "if every size fails about half the time, that's all the reading says" {
  expect reading_of(100, [1280, 1600, 1590, 1620, 1600]) == :beyond_measurement
  expect reading_of(100, [1279, 1540, 1590, 1620, 1600]) is :measured(_)
  expect Tally.from_counts(64, 1, [1, 1, 2, 1, 1]).reading() == :beyond_measurement
}

test "a saturated size has no say in the estimate" {
  one = reading_of(100, [63, 124, 370, 1005, 1540])
  expect one is :measured(_)
  expect reading_of(100, [63, 124, 370, 1005, 1650]) == one
}

test "a saturated size only lifts an uneven estimate as far as its failed checks show" {
  // The smaller sizes have seen enough to outweigh it.
  :uneven(found) = reading_of(100, [320, 400, 500, 700, 1300]) else panic("not uneven")
  :uneven(worse) = reading_of(100, [320, 400, 500, 700, 1700]) else panic("not uneven")
  expect worse.rate == found.rate and worse.high == found.high

  // The smaller sizes have seen nothing.
  :uneven(lifted) = reading_of(100, [0, 0, 0, 0, 1600]) else panic("not uneven")
  expect 0.45 / 312.0 < lifted.rate <= 0.5 / 312.0
}

test "a lucky dip in one packet of noise isn't taken for a measurement" {
  expect reading_of(1, [15, 15, 8, 19, 22]) == :beyond_measurement
  expect reading_of(1, [14, 13, 15, 8, 16]) == :beyond_measurement
}

test "a burst that saturates one size is neither ignored nor taken for a dead link" {
  counts = each([16, 0, 0, 0, 0], [0, 0, 0, 0, 16])
  expect reading_of(1, counts) is :uneven(found) and found.rate > 0.0
}

test "smallest groups that fail three times in four are beyond measurement, whatever the rest do" {
  expect Tally.from_counts(48, 32, [24, 0, 24, 0, 24]).reading() == :beyond_measurement
  expect Tally.from_counts(48, 32, [23, 0, 23, 0, 23]).reading() is :uneven(_)

  // One flipped bit can do this.
  expect Tally.from_counts(48, 1, [1, 0, 0, 0, 0]).reading() == :too_few_packets
}

type Share = F64 where 0.0 <= it <= 1.0

fn expect_sound_reading(payload_size: PayloadSize, packets: PacketCount, shares: [Share]) {
  layout = Layout(payload_size)
  checks = layout.checks_per_level * packets
  counts = shares[..layout.levels].map(share => (share * F64(checks)).to_int_clamped(0, checks))
  match Tally.from_counts(payload_size, packets, counts).reading() {
    :measured(found) | :uneven(found) => {
      expect 0.0 <= found.low <= found.rate <= found.high <= 1.0
      expect (found.rate == 0.0) == (counts.sum() == 0)
    }
    :beyond_measurement => expect 10 * counts[0] >= 4 * checks
    :too_few_packets => expect checks < 32
  }
}

test "any counts give ordered bounds, and a rate of 0 only if no check failed" (
  packets: PacketCount,
  shares: [Share; 5],
) {
  expect_sound_reading(1500, packets, shares)
}

test "so do those of any other payload size" (
  payload_size: PayloadSize,
  packets: PacketCount,
  shares: [Share; 24],
) {
  expect_sound_reading(payload_size, packets, shares)
}

// Generated counts seldom agree on a rate, so they're nearly always uneven.
test "so do counts that one rate explains" {
  payload_size = each(1, 48, 64, 1500, 65_536, 1 << 48)
  packets = each(1, 32, 1000, 1 << 50)
  rate = each(0.0, 1e-25, 1e-12, 1e-6, 1e-3, 0.1, 0.27, 0.5)
  layout = Layout(payload_size)
  shares = List.filled_by(layout.levels, level => {
    Share(-(layout.group_bits(level) * (-2.0 * rate).log1p()).expm1() / 2.0)
  })

  expect_sound_reading(payload_size, packets, shares)
}

type Count = Int where 0 <= it <= 32

test "so does any spread of them" (batches: [([Count; 5], u32)], divisor: u8) {
  var tally = copies_of([0; 5], 1)
  for (counts, more) in batches {
    tally.add(copies_of(counts.map(count => count / (Int(divisor) + 1)), Int(more) + 1))
  }

  if tally.reading() is :measured(found) | :uneven(found) {
    expect 0.0 <= found.low <= found.rate <= found.high <= 1.0
    expect (found.rate == 0.0) == tally.is_clean()
  }
}

test "a saturated size has no say in the closer upper bound either" {
  one = copies_of([1, 1, 4, 10, 15], 20).reading()
  :measured(wide) = reading_of(20, [20, 20, 80, 200, 300]) else panic("not measured")
  expect one is :measured(close) and close.rate < close.high < wide.high
  expect copies_of([1, 1, 4, 10, 17], 20).reading() == one
}

test "a clean link's upper bound is about three flips in all of its bits" {
  expect "{copies_of([0; 5], 1000).reading()}" == "no errors seen (under 2.94e-7)"
}

test "there's no estimate until each size has 32 checks" {
  expect Tally(1500).reading() == :too_few_packets
  expect Tally.from_counts(64, 15, [0; 5]).reading() == :too_few_packets
  expect Tally.from_counts(64, 16, [0; 5]).reading() is :measured(_)
  expect reading_of(1, [0; 5]) is :measured(_)
}

test "a steady link's whole tally gives a closer upper bound than its totals do" {
  expect "{steady_tally().reading()}" == "9.99e-4 (9.43e-4 to 1.09e-3)"
  expect "{totals_of(steady_tally()).reading()}" == "9.99e-4 (9.44e-4 to 1.43e-3)"
}

test "one lost packet makes a steady link uneven, and an inverted one raises its bound further" {
  with_lost = sum_of([steady_tally(), lost_packet()])
  with_inverted = sum_of([steady_tally(), inverted_packet()])
  expect "{with_lost.reading()}" == "uneven, roughly 1.03e-3 (9.72e-4 to 5.22e-3)"
  expect "{with_inverted.reading()}" == "uneven, roughly 1.03e-3 (9.65e-4 to 8.82e-3)"
}

test "a lopsided link is measured, but is uneven with a lost packet or by its totals alone" {
  whole = Tally.from_list([
    1500, 3000000, 1, 3, 18638, 39327, 125103, 471430, 2902786,
    18748, 39821, 130153, 543418, 5623770, 2, 3, 4, 4, 9,
  ])

  with_lost = sum_of([whole, lost_packet()])
  expect "{whole.reading()}" == "1.00e-4 (9.92e-5 to 1.01e-4)"
  expect "{with_lost.reading()}" == "uneven, roughly 1.01e-4 (9.75e-5 to 2.31e-4)"
  expect "{totals_of(whole).reading()}" == "uneven, roughly 1.01e-4 (9.75e-5 to 6.06e-2)"
}

fn read_one_undamaged(payload_size: PayloadSize) -> Text {
  code = Code(payload_size, 1)
  "{code.inspect(code.encode(List.filled(payload_size, u8(0)))).reading()}"
}

test read_one_undamaged {
  399 => "too few packets"
  400 => "no errors seen (under 1.03e-3)"
}

test "a reading prints in a few words" {
  estimate = Estimate { rate: 0.000125, low: 0.00009999, high: 0.5 }
  expect "{Reading.measured(estimate)}" == "1.25e-4 (1.00e-4 to 5.00e-1)"
  expect "{Reading.uneven(estimate)}" == "uneven, roughly 1.25e-4 (1.00e-4 to 5.00e-1)"
  expect "{reading_of(1000, [0; 5])}" == "no errors seen (under 2.94e-7)"
  expect "{Reading.beyond_measurement}" == "beyond measurement"
  expect "{Reading.too_few_packets}" == "too few packets"
}

test "a reading is better if its upper bound is under the other's lower bound" {
  a = reading_of(1000, [6, 13, 42, 156, 968])
  b = reading_of(1000, [64, 128, 411, 1495, 7432])
  c = reading_of(1000, [77, 153, 492, 1776, 8431])
  d = reading_of(1000, [16_000; 5])
  expect "{a}".ends_with("(9.26e-5 to 1.53e-4)") and "{b}".ends_with("(9.70e-4 to 1.55e-3)")
  expect "{c}".ends_with("(1.16e-3 to 1.81e-3)") and d == :beyond_measurement
  expect a.compare(b) == :better and b.compare(a) == :worse
  expect b.compare(c) == :unclear and c.compare(b) == :unclear
  expect c.compare(d) == :better and d.compare(c) == :worse
  expect d.compare(d) == :unclear
  expect a.compare(Tally(1500).reading()) == :unclear
}

test "a reading that's nearly beyond measurement isn't better than one that is" {
  near = reading_of(300, [3697, 4499, 4783, 4861, 4677])
  expect "{near}".ends_with("(2.47e-1 to 3.98e-1)")
  expect near.compare(:beyond_measurement) == :unclear
}

fn between(low: F64, high: F64) -> Estimate { Estimate { rate: low, low, high } }

test "bounds that touch are unclear, whether the readings are measured or uneven" {
  (high, expected) = each((0.199, Comparison.better), (0.2, Comparison.unclear))
  lower = each(Reading.measured(between(0.1, high)), :uneven(between(0.1, high)))
  higher =
    each(Reading.measured(between(0.2, 0.3)), :uneven(between(0.2, 0.3)), :beyond_measurement)

  expect lower.compare(higher) == expected
}

test "a made-up estimate with its bounds out of order isn't better than itself" {
  backward = Reading.measured(between(0.3, 0.1))
  expect backward.compare(backward) == :unclear
}
