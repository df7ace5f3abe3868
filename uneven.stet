// Estimates the mean rate of a link whose group sizes don't agree on any one rate.

import ./evidence { Evidence }
import ./fit { Estimate, bounds_margin, deviance, disagreement_sigmas, least_rate, noise_chance }

// `sizes` has them all, saturated or not, smallest first.
//
// Heavy damage in a few packets makes every size read too low, and the large ones most of all. So
// the rate comes from as many of the smallest as agree, and the bounds don't assume any one rate.
pub fn estimate(sizes: [Evidence]) -> Estimate {
  require sizes.size > 0

  claim is_uneven_estimate(result, sizes, trusted_rate(evidence.usable(sizes)))

  // The trusted sizes may have missed the damage, so no size's failures are left unexplained.
  low = least_rate(sizes)
  var rate = trusted_rate(evidence.usable(sizes))
  if low > rate { rate = low }
  for size in sizes {
    least = least_likely_rate(size)
    if least > rate { rate = least }
  }

  Estimate { rate, low, high: max(greatest_likely_rate(sizes), rate) }
}

// `fitted` is the rate from the usable sizes alone. The others can't lower it. They can raise it,
// but to no more than one flip for each failed check, counted over all sizes or over any one.
pub spec fn is_uneven_estimate(found: Estimate, sizes: [Evidence], fitted: F64) -> Bool {
  failed = sizes.sum(size => F64(size.failed))
  bits = sizes.sum(size => F64(size.checks) * size.group_bits)
  is_shown_by_a_size = any size in sizes {
    found.rate <= F64(size.failed) / F64(size.checks) / size.group_bits
  }

  identical(found.rate, fitted)
    or (found.rate > fitted and (found.rate == failed / bits or is_shown_by_a_size))
}

// The rate that's given by as many of the smallest usable sizes as agree.
pub fn trusted_rate(usable: [Evidence]) -> F64 {
  var trusted = usable
  while trusted.size > 1 and not fit.agree(trusted) { trusted = trusted[..trusted.size - 1] }
  fit.best_rate(trusted)
}

// A check fails at least as often as any one of its bits is flipped, so long as that's under half
// the time. A fade treats all bits alike, so there the smallest groups bound the rate.
//
// But they cover the same few bits of every packet, and pass if it's inverted. So for other damage,
// the bound comes from the size that fails most. Doubling it covers rates of over half, which fail
// a group with an odd number of bits at least half the time.
pub fn greatest_likely_rate(sizes: [Evidence]) -> F64 {
  require sizes.size > 0

  if could_be_fade(sizes) { return failure_bound(sizes[0], 1.0) }

  var most = 0.0
  for size in sizes { most = max(most, failure_bound(size, 1.0)) }
  min(2.0 * most, 1.0)
}

// In a fade, no size fails more than half the time, and more of the flips cancel in larger groups.
fn could_be_fade(sizes: [Evidence]) -> Bool {
  for level, size in sizes {
    if is_past_noise(size) { return false }
    if sizes[..level].any(smaller => fails_more_per_bit(size, smaller)) { return false }
  }

  true
}

// Whether a size clearly fails more than half the time, as on an inverted link. The test is strict,
// since each saturated size is a little over half as often as not.
fn is_past_noise(size: Evidence) -> Bool {
  2 * size.failed > size.checks and deviance(size, noise_chance) > disagreement_sigmas.powi(2)
}

// Whether a size clearly has more failed checks than another, for each bit that it covers.
fn fails_more_per_bit(size: Evidence, other: Evidence) -> Bool {
  pooled = least_rate([size, other])
  least_rate([size]) > pooled
    and deviance(size, pooled * size.group_bits) + deviance(other, pooled * other.group_bits)
      > bounds_margin
}

// One flip for each of a size's failed checks, less what might be bad luck in where the flips fell.
fn least_likely_rate(size: Evidence) -> F64 {
  seen = F64(size.failed) / F64(size.checks) / size.group_bits
  min(failure_bound(size, 0.0) / size.group_bits, seen)
}

// Bounds a size's chance of failing, from below if `end` is 0 and from above if it's 1.
fn failure_bound(size: Evidence, end: F64) -> F64 {
  share = F64(size.failed) / F64(size.checks)
  fit.farthest(share, end, chance => share == chance or deviance(size, chance) <= bounds_margin)
}
