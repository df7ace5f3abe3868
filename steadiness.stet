// Judges whether every packet could have had the same error rate.

import ./inversions { odd_level }
import ./spread { Spread, chance_of_at_least, checks_per_size, count_variance }

// On a steady link, each worst count stands out among its packets this often, at most.
const false_alarm_chance = 1e-5

// In the largest tally, a steady link has a packet that's this unlikely about once in 100 times. At
// a usual rate of 1e-2, 97 inverted packets in 100 are this unlikely.
const stray_chance = 1e-17

// Each size of a steady link is too scattered about once in 100,000 readings.
const scatter_sigmas = 4.3

// The sizes may include saturated ones. `worst_pair` is the largest count that any one packet had
// over the two smallest.
pub fn packets_are_alike(sizes: [Spread], worst_pair: u8) -> Bool {
  not has_outlier(sizes, worst_pair) and not sizes.any(is_too_scattered)
}

// This finds one terrible packet among many good ones.
fn has_outlier(sizes: [Spread], worst_pair: u8) -> Bool {
  worst_counts(sizes, worst_pair).any(worst => worst.stands_out())
}

// The most failures that any one packet had, in some of its checks.
data WorstCount {
  // The chance that any one packet of a steady link does as badly.
  chance: F64,
  packets: F64,

  // Whether these are the checks that best show a lost packet, or an inverted one.
  shows_strays: Bool,
}

// The more packets there are, the more it takes to stand out, until even a lost or inverted packet
// doesn't. So the counts that show those are also held to `stray_chance`, in a run of any length.
// Holding every count to it would add up their false alarms.
fn WorstCount.stands_out(self) -> Bool {
  @packets * @chance < false_alarm_chance or (@shows_strays and @chance < stray_chance)
}

// One for each size, and one for the two smallest together.
fn worst_counts(sizes: [Spread], worst_pair: u8) -> List<WorstCount> {
  var counts = List.filled_by(sizes.size, level => {
    size = sizes[level]
    chance = chance_of_at_least(size.worst, size.failed_share())
    WorstCount { chance, packets: size.packets(), shows_strays: level == odd_level }
  })

  // Among billions of packets, a lost one only stands out in two sizes together. Giving all of
  // their checks the mean share can only make it seem more likely.
  if sizes is [first, second, ..] {
    mean_share = (first.failed_share() + second.failed_share()) / 2.0
    chance = chance_of_at_least(worst_pair, mean_share, 2 * checks_per_size)
    counts.push(WorstCount { chance, packets: first.packets(), shows_strays: true })
  }

  counts
}

// This finds many packets that are each a little worse than the rest.
fn is_too_scattered(size: Spread) -> Bool {
  // With few packets or few failures, the scatter has a long tail. This is Cornish and Fisher's
  // allowance for it.
  skew = (scatter_sigmas.powi(2) - 1.0) / 3.0 * (1.0 + 2.0 * count_variance(size.failed_share()))
  size.excess_scatter() > scatter_sigmas * size.scatter_variance().sqrt() + skew
}
