// Describes how a group size's failed checks were spread over the packets.
//
// On a steady link, each packet's count for a group size is drawn from the same binomial. A fade or
// an inversion scatters the counts more than that, even where the totals pass for steady.

import ./evidence { Evidence }
import ./fit { failure_chance }

// A spread is only used where a packet has this many checks of each size, which takes a payload of
// 400 bytes.
pub const checks_per_size = 32

// What one group size showed. `squares` is the sum of the square of each packet's count of failed
// checks, and `worst` is the largest of those counts.
pub data Spread { total: Evidence, squares: Int, worst: u8 }

pub fn Spread.packets(self) -> F64 { F64(@total.checks / checks_per_size) }

pub fn Spread.failed_share(self) -> F64 { F64(@total.failed) / F64(@total.checks) }

pub fn Spread.mean(self) -> F64 { F64(@total.failed) / @packets() }

pub fn Spread.chance_at(self, rate: F64) -> F64 { failure_chance(@total.group_bits, rate) }

pub fn Spread.scatter(self) -> F64 { scatter_of(@packets(), @total.failed, @squares) }

// How much more scatter there is than a steady link with the same total would have.
pub fn Spread.excess_scatter(self) -> F64 {
  @scatter() - (@packets() - 1.0) * count_variance(@failed_share())
}

// How much that varies on a steady link.
pub fn Spread.scatter_variance(self) -> F64 {
  2.0 * (@packets() - 1.0) * count_variance(@failed_share()).powi(2)
}

// The sum of the squared distances from each packet's count to the mean, at any payload size.
pub fn scatter_of(packets: F64, failed: Int, squares: Int) -> F64 {
  mean = F64(failed) / packets
  max(F64(squares) - F64(failed) * mean, 0.0)
}

// The variance of a packet's count, if each check fails with this chance.
pub fn count_variance(chance: F64) -> F64 { F64(checks_per_size) * chance * (1.0 - chance) }

// The chance that a packet has that many failures or more, if each check fails with this chance.
pub fn chance_of_at_least(failures: Size, chance: F64, checks: Size = checks_per_size) -> F64 {
  var total = 0.0, ways = 1.0
  for count in reverse failures..checks + 1 {
    passed = checks - count
    total += ways * chance.powi(count) * (1.0 - chance).powi(passed)
    ways *= F64(count) / F64(passed + 1)
  }

  total
}
