// Draws the whole tally of a run in one go, so that the largest takes no longer than a small one.
// It follows each group by its own bits, and shares no formula with the package.

import eec { Code, Layout, PayloadSize, Tally }
import random
import ../bench/trials { draw_count }
import ./traffic { send_by_bit }

// A number for each bit of a byte, starting with the lowest.
pub type ByBit = [F64; 8]

// How often a link flips each bit of a byte, against the others.
pub table Ratios | ratios: ByBit {
  alike          | [1.0, 1.0, 1.0, 1.0, 1.0, 1.0, 1.0, 1.0]
  qam_16         | [1.0, 2.0, 1.0, 2.0, 1.0, 2.0, 1.0, 2.0]
  qam_256        | [1.0, 2.0, 4.0, 8.0, 1.0, 2.0, 4.0, 8.0]
}

pub fn Ratios.rates(self, mean_rate: F64) -> ByBit {
  var rates = copy @ratios
  for edit rate in rates { rate = mean_rate * rate * 8.0 / @ratios.sum() }
  rates
}

// `bits` has each check's group, in the trailer's order, as its number of bits at each place.
pub type Groups { layout: Layout, bits: List<ByBit> }

// The groups that a seed deals, found by seeing which check each bit of a payload changes.
pub fn Groups.dealt(payload_size: PayloadSize, seed: u64) -> Groups {
  layout = Layout(payload_size)
  var bits = List.filled(layout.levels * layout.checks_per_level, [0.0; 8])
  for check, edit group in bits { group[check % 8] = 1.0 }

  code = Code(payload_size, seed)
  blank = code.encode(List.filled(payload_size, u8(0)))
  var packet = copy blank
  for bit in 0..8 * payload_size {
    packet[bit / 8] = u8(1) << (bit % 8)
    code.stamp(edit packet)
    packet[bit / 8] = 0
    for at in payload_size..packet.size {
      changed = packet[at] ^ blank[at]
      if changed != 0 {
        bits[8 * (at - payload_size) + changed.trailing_zeros()][bit % 8] += 1.0
      }
    }
  }

  Groups { layout, bits }
}

// Groups of the right sizes, for a payload that may be too large to make. Their bits are all put at
// one place, so they only suit a link whose bits are alike.
pub fn Groups.sized(payload_size: PayloadSize) -> Groups {
  layout = Layout(payload_size)
  checks = layout.checks_per_level
  bits = List.filled_by(layout.levels * checks, check => {
    size = (layout.group_bits(check / checks) + F64(check % checks) / F64(checks)).floor()
    [size, 0.0, 0.0, 0.0, 0.0, 0.0, 0.0, 0.0]
  })

  Groups { layout, bits }
}

// The tally of packets that each have their bits flipped independently, at these rates.
pub fn Groups.draw(self, edit rng: random.Rng, packets: Int, rates: ByBit) -> Tally {
  levels = @bits.chunks(@layout.checks_per_level).map(groups => count_chances(groups, rates))

  // A tally keeps its worst count over the two smallest sizes, so those are drawn together.
  firsts = share_out(edit rng, packets, levels[0])
  var seconds = List.filled(firsts.size, 0), worst_pair = 0
  for first, with_first in firsts {
    for second, with_both in share_out(edit rng, with_first, levels[1]) {
      seconds[second] += with_both
      if with_both > 0 { worst_pair = max(worst_pair, first + second) }
    }
  }

  var histograms: List<List<Int>> = [firsts, seconds]
  for chances in levels[2..] { histograms.push(share_out(edit rng, packets, chances)) }

  header: List<Int> = [@layout.payload_size, packets, 1, worst_pair]
  failed = histograms.map(histogram => sum_of_powers(histogram, 1))
  squares = histograms.map(histogram => sum_of_powers(histogram, 2))
  worst = histograms.map(histogram => histogram.find_last_where(had => had > 0) else 0)
  Tally.from_list(header + failed + squares + worst)
}

// A run in which some of the packets are lost to pure noise, and some are inverted.
pub data Run {
  packets: Int,
  lost: Int = 0,
  inverted: Int = 0,
  usual_rate: F64,
  ratios: Ratios = :alike,
}

pub fn Run.mean_rate(self) -> F64 {
  usual = F64(@packets - @lost - @inverted) * @usual_rate
  (usual + F64(@lost) * 0.5 + F64(@inverted) * (1.0 - @usual_rate)) / F64(@packets)
}

pub fn Run.draw(self, edit rng: random.Rng, groups: Groups) -> Tally {
  var rates = @ratios.rates(@usual_rate)
  var tally = groups.draw(edit rng, @packets - @lost - @inverted, rates)
  tally.add(groups.draw(edit rng, @lost, [0.5; 8]))
  for edit rate in rates { rate = 1.0 - rate }
  tally.add(groups.draw(edit rng, @inverted, rates))
  tally
}

// Whether it reads as uneven if it has strays, or else as measured, with bounds that hold its mean.
pub fn Run.reads_truly(self, edit rng: random.Rng, groups: Groups) -> Bool {
  reading = @draw(edit rng, groups).reading()
  found = reading.estimate() else return false
  (reading is :uneven(_)) == (@lost + @inverted > 0) and found.low <= @mean_rate() <= found.high
}

fn sum_of_powers(histogram: [Int], power: Size) -> Int {
  List.filled_by(histogram.size, count => histogram[count] * Int(count).pow(power)).sum()
}

// The chance that a packet fails none of these groups, just one, just two, and so on.
fn count_chances(groups: [ByBit], rates: ByBit) -> List<F64> {
  var exactly = List.filled(groups.size + 1, 0.0)
  exactly[0] = 1.0
  for group in groups {
    var odd = 0.0
    for place, bits in group { odd = odd_of_two(odd, odd_of_many(rates[place], bits)) }
    for count in reverse 0..groups.size {
      exactly[count + 1] += exactly[count] * odd
      exactly[count] *= 1.0 - odd
    }
  }

  exactly
}

// The chance of an odd number of flips, in two sets of bits that each have their own.
fn odd_of_two(a: F64, b: F64) -> F64 { a * (1.0 - b) + b * (1.0 - a) }

fn odd_of_many(rate: F64, bits: F64) -> F64 {
  if bits == 0.0 { return 0.0 }

  half = odd_of_many(rate, (bits / 2.0).floor())
  odd_of_two(odd_of_two(half, half), rate * bits.floor_mod(2.0))
}

// Draws how many of the packets have each count.
fn share_out(edit rng: random.Rng, packets: Int, chances: [F64]) -> List<Int> {
  var histogram = List.filled(chances.size, 0), left = packets
  for count, chance in reverse chances {
    if left == 0 { break }

    histogram[count] = draw_count(edit rng, left, chance / chances[..=count].sum())
    left -= histogram[count]
  }

  histogram
}

test "a drawn run fails as many checks as real packets do, and with as much scatter" {
  (payload_size, seed) = each((402, u64(1)), (1500, u64(2027)))
  rates = each(Ratios.all).rates(each(1e-4, 1e-2))
  var rng = random.new(1)
  real = send_by_bit(edit rng, Code(payload_size, seed), 20_000, rates)
  groups = Groups.dealt(payload_size, seed)
  drawn = List.filled_by(200, _ => groups.draw(edit rng, 20_000, rates))
  for level in 0..real.layout.levels {
    expect is_typical(real.failed[level], drawn.map(tally => tally.failed[level]))
    expect is_typical(real.squares[level], drawn.map(tally => tally.squares[level]))
  }
}

// Whether a number is within four standard deviations of the others' mean.
fn is_typical(number: Int, others: [Int]) -> Bool {
  mean = F64(others.sum()) / F64(others.size)
  variance = others.sum(other => (F64(other) - mean).powi(2)) / F64(others.size)
  (F64(number) - mean).powi(2) <= 16.0 * variance
}

test "groups that are only sized have the sizes of those that are dealt" {
  payload_size = each(1, 67, 201, 399, 402, 1500, 1502)
  sizes = Groups.sized(payload_size).bits.map(group => group.sum())
  expect sizes.sorted() == Groups.dealt(payload_size, 1).bits.map(group => group.sum()).sorted()
}
