// Makes the spreads that the modules' own tests judge.

import ../evidence { Evidence }
import ../spread { Spread }

// One size's spread, from each packet's count of failed checks.
pub fn spread_of(counts: [Int], group_bits: F64 = 13.0) -> Spread {
  Spread {
    total: Evidence { group_bits, checks: 32 * counts.size, failed: counts.sum() },
    squares: counts.sum(count => count * count),
    worst: u8(counts.max() else 0),
  }
}
