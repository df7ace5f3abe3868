// Bounds the share of a link's packets that were inverted. Such a packet has nearly every bit
// flipped, but only fails the groups that have an odd number of bits.

import ./fit { noise_chance }
import ./spread { Spread, chance_of_at_least, checks_per_size }

// Its groups have 13 bits, and are the smallest with an odd number, which an inversion fails.
pub const odd_level = 2

// An inverted packet fails at least this many of those, over 99 times in 100 at a usual rate of
// 1e-2.
const inverted_failures = 24

// A fade is suspected of inversions this often at most, until it has hundreds of millions of
// packets. That only raises its upper bound.
const suspicion_chance = 0.05

// The largest share of the packets that may have been inverted, or 0 if there's no sign of any.
pub fn inverted_share(sizes: [Spread]) -> F64 {
  odd = sizes.get(odd_level) else return 0.0
  if odd.worst < inverted_failures { return 0.0 }

  // A packet in a deep fade can fail that many by luck. But it also fails a quarter or more of its
  // smallest groups, which limits how many such packets there were.
  faded = odd.packets() * min(4.0 * sizes[0].failed_share(), 1.0)
  could_be_luck = faded * chance_of_at_least(odd.worst, noise_chance) > suspicion_chance

  // Once luck could fail every check, inverted packets have no higher count to show themselves by.
  if could_be_luck and odd.worst < checks_per_size { return 0.0 }

  // By Cantelli's inequality, no more of the counts than this can be so far above their mean.
  distance = F64(inverted_failures) - odd.mean()
  if distance <= 0.0 { return 1.0 }
  odd.scatter() / (odd.scatter() + odd.packets() * distance.powi(2))
}
