// Draws the whole tally of many packets in one go, so that the largest takes no longer than a small
// one. It follows each group by its own bits, and shares no formula with the package.

import eec { Code, Layout, PayloadSize, Tally }
import random
import ./runs { ByBit }
import ./tallies { Level }

// `bits` has each check's group, in the trailer's order, as its number of bits at each place.
pub type Groups { layout: Layout, bits: List<ByBit> }

// The groups that a seed deals, found by seeing which check each bit of a payload changes.
pub fn Groups.dealt(payload_size: PayloadSize, seed: u64) -> Groups {
  layout = Layout(payload_size)
  var bits = List.filled(layout.levels * layout.checks_per_level, [0.0; 8])
  for check, edit group in bits { group[check % 8] = 1.0 }

  code = Code(payload_size, seed)
  blank = code.encode(List.filled(payload_size, u8(0)))
  var packet = copy blank
  for bit in 0..8 * payload_size {
    packet[bit / 8] = u8(1) << (bit % 8)
    code.stamp(edit packet)
    packet[bit / 8] = 0
    for at in payload_size..packet.size {
      changed = packet[at] ^ blank[at]
      if changed != 0 {
        bits[8 * (at - payload_size) + changed.trailing_zeros()][bit % 8] += 1.0
      }
    }
  }

  Groups { layout, bits }
}

// Groups of the right sizes, for a payload that may be too large to make. Their bits are all put at
// one place, so they only suit a link whose bits are alike.
pub fn Groups.sized(payload_size: PayloadSize) -> Groups {
  layout = Layout(payload_size)
  checks = layout.checks_per_level
  bits = List.filled_by(layout.levels * checks, check => {
    size = (layout.group_bits(check / checks) + F64(check % checks) / F64(checks)).floor()
    [size, 0.0, 0.0, 0.0, 0.0, 0.0, 0.0, 0.0]
  })

  Groups { layout, bits }
}

// The tally of packets that each have their bits flipped independently, at these rates.
pub fn Groups.draw(self, edit rng: random.Rng, packets: Int, rates: ByBit) -> Tally {
  if packets == 0 { return Tally(@layout.payload_size) }

  levels = @bits.chunks(@layout.checks_per_level).map(groups => count_chances(groups, rates))

  // A tally keeps its worst count over the two smallest sizes, so those are drawn together.
  firsts = share_out(edit rng, packets, levels[0])
  var seconds = List.filled(firsts.size, 0), worst_pair = 0
  for first, with_first in firsts {
    for second, with_both in share_out(edit rng, with_first, levels[1]) {
      seconds[second] += with_both
      if with_both > 0 { worst_pair = max(worst_pair, first + second) }
    }
  }

  var histograms: List<List<Int>> = [firsts, seconds]
  for chances in levels[2..] { histograms.push(share_out(edit rng, packets, chances)) }

  tallies.from_levels(@layout.payload_size, packets, histograms.map(level_of), worst_pair)
}

// The histogram has the number of packets with each count.
fn level_of(histogram: [Int]) -> Level {
  var level = Level { failed: 0, squares: 0, worst: 0 }
  for count, packets in histogram {
    level.failed += packets * count
    level.squares += packets * count * count
    if packets > 0 { level.worst = count }
  }

  level
}

// The chance that a packet fails none of these groups, just one, just two, and so on.
fn count_chances(groups: [ByBit], rates: ByBit) -> List<F64> {
  var exactly = List.filled(groups.size + 1, 0.0)
  exactly[0] = 1.0
  for group in groups {
    var odd = 0.0
    for place, bits in group { odd = odd_of_two(odd, odd_of_many(rates[place], bits)) }
    for count in reverse 0..groups.size {
      exactly[count + 1] += exactly[count] * odd
      exactly[count] *= 1.0 - odd
    }
  }

  exactly
}

// The chance of an odd number of flips, in two sets of bits that each have their own.
fn odd_of_two(a: F64, b: F64) -> F64 { a * (1.0 - b) + b * (1.0 - a) }

fn odd_of_many(rate: F64, bits: F64) -> F64 {
  var odd = 0.0, doubled = rate, left = bits.to_int() else panic("not a number of bits")
  while left > 0 {
    if left % 2 == 1 { odd = odd_of_two(odd, doubled) }
    doubled = odd_of_two(doubled, doubled)
    left /= 2
  }

  odd
}

// Draws how many of the packets have each count.
fn share_out(edit rng: random.Rng, packets: Int, chances: [F64]) -> List<Int> {
  var histogram = List.filled(chances.size, 0), left = packets
  for count, chance in reverse chances {
    if left == 0 { break }

    histogram[count] = draw_count(edit rng, left, chance / chances[..=count].sum())
    left -= histogram[count]
  }

  histogram
}

// Draws from a binomial, by going through the counts until their chances add up to a uniform draw.
pub fn draw_count(edit rng: random.Rng, tries: Int, chance: F64) -> Int {
  // Counting the rarer outcome keeps the first chance from rounding to 0.
  rarer = min(chance, 1.0 - chance)

  // With this many of each outcome, the count is close to normal.
  if F64(tries) * rarer > 200.0 {
    mean = F64(tries) * chance
    return (mean + rng.normal() * (mean * (1.0 - chance)).sqrt()).round().to_int_clamped(0, tries)
  }

  var count = 0, exactly = (F64(tries) * (-rarer).log1p()).exp(), left = rng.float()
  while count < tries and left >= exactly {
    left -= exactly
    exactly *= F64(tries - count) / F64(count + 1) * rarer / (1.0 - rarer)
    count += 1
  }

  if chance > 0.5 { tries - count } else { count }
}
