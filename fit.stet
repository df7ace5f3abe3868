// Finds the one steady error rate that best explains some counts of failed checks, and its bounds.
//
// No two groups share a bit. So if bits are flipped independently, each size's count is binomial
// and independent of the others, and their likelihoods simply multiply.

import ./evidence { Evidence }

// A share of the link's bits that are flipped, with bounds on the true share.
pub data Estimate { rate: F64, low: F64, high: F64 }

// At this rate, what's received has nothing to do with what was sent.
pub const noise_rate = 0.5

// At that rate, a check has this chance of failing, whatever the size of its group.
pub const noise_chance = 0.5

// Searches go by ratios, so this stands in for 0. It's far below one flip in the largest tally.
const tiny_rate = 1e-40

// The bounds are where the misfit has risen by this much. It's the 99% point of chi-squared, which
// leaves room for the bounds to hold 95% of the time when there are only a few failures.
pub const bounds_margin = 6.635

// An even link's sizes are found to disagree about once in 10,000 readings.
pub const disagreement_sigmas = 3.72

// Enough to narrow any range of rates to the precision of an F64.
const search_steps = 60

// Enough for about three digits, in a search whose every step is costly.
pub const rough_steps = 16

// The scan for the best rate goes up by this ratio. That many steps get from `tiny_rate` to noise.
const scan_ratio = 1.25
const scan_steps = 410

// Takes it that every packet had the same error rate.
pub fn estimate_steady(sizes: [Evidence]) -> Estimate {
  rate = best_rate(sizes)
  limit = misfit(sizes, rate) + bounds_margin
  low = farthest(rate, 0.0, other => misfit(sizes, other) <= limit)
  high = farthest(rate, noise_rate, other => misfit(sizes, other) <= limit)
  Estimate { rate, low, high }
}

// Whether one error rate explains all of these sizes, which may include saturated ones. It doesn't
// if some packets were hit much harder than others.
pub fn agree(sizes: [Evidence]) -> Bool {
  // There's a degree of freedom for each size. None is taken off for the fit, since pure noise
  // leaves nothing to fit.
  misfit(sizes, best_rate(sizes)) <= chi_squared_point(F64(sizes.size), disagreement_sigmas)
}

// The point that chi-squared passes as seldom as a normal passes that many standard deviations.
// This is Wilson and Hilferty's approximation, in which its cube root is normal.
fn chi_squared_point(freedom: F64, sigmas: F64) -> F64 {
  root_variance = 2.0 / (9.0 * freedom)
  freedom * (1.0 - root_variance + sigmas * root_variance.sqrt()).powi(3)
}

// The chance that one of two independent flips happens without the other, which would undo it.
pub fn just_one(a: F64, b: F64) -> F64 { a + b - 2.0 * a * b }

// The chance of an odd number of flips in a group, which is (1 - (1 - 2 * rate)^bits) / 2. It's
// written this way to stay accurate for tiny rates.
//
// If `group_bits` has a fraction, that share of the groups have one bit more than the rest.
pub fn failure_chance(group_bits: F64, rate: F64) -> F64 {
  whole_bits = group_bits.floor()
  just_one(-(whole_bits * (-2.0 * rate).log1p()).expm1() / 2.0, (group_bits - whole_bits) * rate)
}

// How badly a rate explains the counts, as a deviance: 0 if it predicts each of them exactly.
pub fn misfit(sizes: [Evidence], rate: F64) -> F64 {
  var total = 0.0
  for size in sizes {
    total += deviance(size, failure_chance(size.group_bits, rate))
  }

  total
}

// How badly a chance of failing explains one size's count.
pub fn deviance(size: Evidence, chance: F64) -> F64 {
  expected = F64(size.checks) * chance
  surplus = F64(size.failed) - expected
  failing = log_ratio(size.failed, expected, surplus)
  passing = log_ratio(size.checks - size.failed, F64(size.checks) - expected, -surplus)
  2.0 * (failing + passing)
}

// Returns count * ln(count / expected), where `surplus` is count - expected. Going by the surplus
// keeps the digits when the two are close, but would round a count that's far too small to 0.
fn log_ratio(count: Size, expected: F64, surplus: F64) -> F64 {
  if count == 0 { return 0.0 }

  ratio = F64(count) / expected
  F64(count) * if ratio < 0.5 { ratio.ln() } else { (surplus / expected).log1p() }
}

// However the flips fall, each failed check has at least one.
pub fn least_rate(sizes: [Evidence]) -> F64 {
  sizes.sum(size => F64(size.failed)) / sizes.sum(size => F64(size.checks) * size.group_bits)
}

// The misfit levels off wherever a size saturates, and can have more than one dip. So this scans
// for the deepest before it narrows in.
pub fn best_rate(sizes: [Evidence]) -> F64 {
  if sizes.all(size => size.failed == 0) { return 0.0 }

  var best = noise_rate, least = F64.infinity(), rate = least_rate(sizes)
  for _ in 0..scan_steps {
    if rate >= noise_rate { break }

    here = misfit(sizes, rate)
    if here < least { (best, least) = (rate, here) }
    rate *= scan_ratio
  }

  var low = best / scan_ratio, high = min(best * scan_ratio, noise_rate)
  for _ in 0..search_steps {
    third = (high - low) / 3.0
    if misfit(sizes, low + third) < misfit(sizes, high - third) {
      high -= third
    } else {
      low += third
    }
  }

  low
}

// Goes from a value that's plausible toward an end, and returns where values stop being plausible.
pub fn farthest(
  start: F64,
  end: F64,
  is_plausible: fn(F64) -> Bool,
  steps: Size = search_steps,
) -> F64 {
  if is_plausible(end) { return end }

  var inside = max(start, tiny_rate), outside = max(end, tiny_rate)
  for _ in 0..steps {
    middle = (inside * outside).sqrt()
    if is_plausible(middle) { inside = middle } else { outside = middle }
  }

  outside
}
