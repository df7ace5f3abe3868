// Allows for a lopsided link, which flips some bits of a byte more often than others, as QAM does.
//
// The seed deals each group size its own mix of weak and strong bits, so each sees a rate that's a
// little off the mean. Every packet has the same mix, so no number of them averages that out.

import ./evidence { Evidence }
import ./fit
import ./layout { PayloadSize }
import ./spread { checks_per_size }

// The variance of the bits' rates, over the square of their mean. It's 0.51 for the ratios 1, 2, 4
// and 8, and the rest is room to spare. With much more, the bounds at 0.02 wouldn't be within 15%.
const rate_variance = 0.6

// Whether one mean rate explains these sizes on such a link, and the usable ones show it.
pub fn could_explain(sizes: [Evidence], payload_size: PayloadSize) -> Bool {
  evidence.usable(sizes).any(size => size.failed > 0) and fit.agree(discount(sizes, payload_size))
}

// Scales each size down to as few checks as it's worth, and keeps the share that failed. Luck in
// that many is as large as luck in all of them and in the mix together.
pub fn discount(sizes: [Evidence], payload_size: PayloadSize) -> List<Evidence> {
  sizes.map(size => {
    // No mix of bits would explain these.
    if size.failed == 0 or 2 * size.failed >= size.checks { return size }

    share = F64(size.failed) / F64(size.checks)
    luck = share * (1.0 - share) / F64(size.checks)
    worth = luck / (luck + mix_variance(size.group_bits, share, payload_size))
    failed = (worth * F64(size.failed)).round().to_int_clamped(1, size.failed)
    checks = (F64(failed) / share).round().to_int_clamped(failed, size.checks)
    Evidence { ..size, checks, failed }
  })
}

// How much a size's chance of failing varies from seed to seed.
fn mix_variance(group_bits: F64, chance: F64, payload_size: PayloadSize) -> F64 {
  // The checks' own bits fill whole bytes, so their mix is even. So is that of the whole payload.
  bits = F64(checks_per_size) * group_bits
  dealt = bits - F64(checks_per_size)
  variance = rate_variance * dealt * (1.0 - dealt / F64(8 * payload_size)) / bits.powi(2)

  // If the rate is off by 1%, the chance is off by 1% of this.
  slope = (chance - 0.5) * (-2.0 * chance).log1p()
  variance * slope.powi(2)
}
