// Finds the error rate that best explains some counts of failed checks, and bounds on it.
//
// No two groups share a bit. So if bits are flipped independently, each size's count is binomial
// and independent of the others, and their likelihoods simply multiply.

import ./evidence { Evidence }

// A share of the link's bits that are flipped, with bounds on the true share.
pub data Estimate { rate: F64, low: F64, high: F64 }

// At this rate, what's received has nothing to do with what was sent.
pub const noise_rate = 0.5

// Searches go by ratios, so this stands in for 0. It's far below one flip in the largest tally.
const tiny_rate = 1e-40

// The bounds are where the misfit has risen by this much. It's the 99% point of chi-squared, which
// leaves room for the bounds to hold 95% of the time when there are only a few failures.
const bounds_margin = 6.635

// An even link's sizes are found to disagree about once in 10,000 readings.
const disagreement_sigmas = 3.72

// Enough to narrow any range of rates to the precision of an F64.
const search_steps = 60

// The scan for the best rate goes up by this ratio. That many steps get from `tiny_rate` to noise.
const scan_ratio = 1.25
const scan_steps = 410

// Each fade that's tried needs a fit of its own, so that search stops at about three digits.
pub const fade_steps = 16

// Each step of scoring gains several digits.
const scoring_steps = 4

// The sizes mustn't be saturated.
//
// Counts that one rate explains can still hide a fade, since a packet of pure noise fails only half
// of its checks, however many bits it has. So the upper bound allows for the worst that would fit.
pub fn estimate(sizes: [Evidence], packets: Size) -> Estimate {
  steady = estimate_steady(sizes)
  limit = misfit(sizes, steady.rate) + bounds_margin
  most_added = farthest(0.0, noise_rate, added => {
    fit_fade(sizes, packets, steady.rate, added).misfit(sizes) <= limit
  }, fade_steps)

  worst = fit_fade(sizes, packets, steady.rate, most_added)
  Estimate { ..steady, high: max(steady.high, worst.mean_rate()) }
}

// Takes it that every packet had the same error rate.
pub fn estimate_steady(sizes: [Evidence]) -> Estimate {
  rate = best_rate(sizes)
  limit = misfit(sizes, rate) + bounds_margin
  low = farthest(rate, 0.0, other => misfit(sizes, other) <= limit)
  high = farthest(rate, noise_rate, other => misfit(sizes, other) <= limit)
  Estimate { rate, low, high }
}

// Whether one error rate explains all of these sizes, which may include saturated ones. It doesn't
// if some packets were hit much harder than others.
pub fn agree(sizes: [Evidence]) -> Bool {
  // This is Wilson and Hilferty's approximation to a point of chi-squared. It has a degree of
  // freedom for each size, and none is taken off for the fit, since pure noise leaves nothing to
  // fit.
  freedom = F64(sizes.size)
  spread = 2.0 / (9.0 * freedom)
  limit = freedom * (1.0 - spread + disagreement_sigmas * spread.sqrt()).powi(3)
  misfit(sizes, best_rate(sizes)) <= limit
}

// Estimates the mean rate when the sizes disagree. `sizes` has them all, smallest first.
//
// Heavy damage in a few packets makes every size read too low, and the large ones most of all. So
// the rate comes from as many of the smallest as agree, and the bounds don't assume any one rate.
pub fn estimate_uneven(sizes: [Evidence]) -> Estimate {
  require sizes.size > 0

  claim is_uneven_estimate(result, sizes, trusted_rate(evidence.usable(sizes)))

  // The trusted sizes may have missed the damage, so no size's failures are left unexplained.
  low = least_rate(sizes)
  var rate = trusted_rate(evidence.usable(sizes))
  if low > rate { rate = low }
  for size in sizes {
    least = least_likely_rate(size)
    if least > rate { rate = least }
  }

  Estimate { rate, low, high: max(greatest_likely_rate(sizes), rate) }
}

// `fitted` is the rate from the usable sizes alone. The others can't lower it. They can raise it,
// but to no more than one flip for each failed check, counted over all sizes or over any one.
pub spec fn is_uneven_estimate(found: Estimate, sizes: [Evidence], fitted: F64) -> Bool {
  failed = sizes.sum(size => F64(size.failed))
  bits = sizes.sum(size => F64(size.checks) * size.group_bits)
  is_shown_by_a_size = any size in sizes {
    found.rate <= F64(size.failed) / F64(size.checks) / size.group_bits
  }

  identical(found.rate, fitted)
    or (found.rate > fitted and (found.rate == failed / bits or is_shown_by_a_size))
}

// The rate that's given by as many of the smallest usable sizes as agree.
pub fn trusted_rate(usable: [Evidence]) -> F64 {
  var trusted = usable
  while trusted.size > 1 and not agree(trusted) { trusted = trusted[..trusted.size - 1] }
  best_rate(trusted)
}

// A check fails at least as often as any one of its bits is flipped, so long as that's under half
// the time. A fade treats all bits alike, so there the smallest groups bound the rate.
//
// But they cover the same few bits of every packet, and pass if it's inverted. So for other damage,
// the bound comes from the size that fails most. Doubling it covers rates of over half, which fail
// a group with an odd number of bits at least half the time.
pub fn greatest_likely_rate(sizes: [Evidence]) -> F64 {
  require sizes.size > 0

  if could_be_fade(sizes) { return failure_bound(sizes[0], 1.0) }

  var most = 0.0
  for size in sizes { most = max(most, failure_bound(size, 1.0)) }
  min(2.0 * most, 1.0)
}

// In a fade, no size fails more than half the time, and more of the flips cancel in larger groups.
fn could_be_fade(sizes: [Evidence]) -> Bool {
  for level, size in sizes {
    if is_past_noise(size) { return false }
    if sizes[..level].any(smaller => fails_more_per_bit(size, smaller)) { return false }
  }

  true
}

// Whether a size clearly fails more than half the time, as on an inverted link. The test is strict,
// since each saturated size is a little over half as often as not.
fn is_past_noise(size: Evidence) -> Bool {
  2 * size.failed > size.checks and deviance(size, noise_rate) > disagreement_sigmas.powi(2)
}

// Whether a size clearly has more failed checks than another, for each bit that it covers.
fn fails_more_per_bit(size: Evidence, other: Evidence) -> Bool {
  pooled = least_rate([size, other])
  least_rate([size]) > pooled
    and deviance(size, pooled * size.group_bits) + deviance(other, pooled * other.group_bits)
      > bounds_margin
}

// A link with a usual error rate, on which some share of the packets get more flips on top of that.
data Fade { usual_rate: F64, added_rate: F64, share: F64 }

fn Fade.mean_rate(self) -> F64 { just_one(@usual_rate, @share * @added_rate) }

// The chance that the added flips alone would fail a check.
fn Fade.added_chance(self, group_bits: F64) -> F64 {
  @share * failure_chance(group_bits, @added_rate)
}

fn Fade.misfit(self, sizes: [Evidence]) -> F64 {
  var total = 0.0
  for size in sizes {
    usual = failure_chance(size.group_bits, @usual_rate)
    total += deviance(size, just_one(usual, @added_chance(size.group_bits)))
  }

  total
}

// Of the fades that add a given share of flips, returns the one that's hardest to see. It has them
// in as few packets as will hold them, where they cancel most. Its usual rate is the one that best
// explains the counts, which Fisher's scoring finds by going down from the steady rate.
fn fit_fade(sizes: [Evidence], packets: Size, steady_rate: F64, added: F64) -> Fade {
  share = max(added / noise_rate, 1.0 / F64(packets))
  var fade = Fade { usual_rate: steady_rate, added_rate: added / share, share }
  for _ in 0..scoring_steps {
    var score = 0.0, information = 0.0
    for size in sizes {
      added_chance = fade.added_chance(size.group_bits)
      chance = just_one(failure_chance(size.group_bits, fade.usual_rate), added_chance)
      slope = failure_slope(size.group_bits, fade.usual_rate) * (1.0 - 2.0 * added_chance)
      weight = slope / (chance * (1.0 - chance))
      score += weight * (F64(size.failed) - F64(size.checks) * chance)
      information += weight * slope * F64(size.checks)
    }

    // In pure noise, the usual rate makes no difference.
    if information == 0.0 { break }

    fade.usual_rate = max(0.0, min(fade.usual_rate + score / information, steady_rate))
  }

  fade
}

// The chance that one of two independent flips happens without the other, which would undo it.
fn just_one(a: F64, b: F64) -> F64 { a + b - 2.0 * a * b }

// Bounds a size's chance of failing, from below if `end` is 0 and from above if it's 1.
fn failure_bound(size: Evidence, end: F64) -> F64 {
  share = F64(size.failed) / F64(size.checks)
  farthest(share, end, chance => share == chance or deviance(size, chance) <= bounds_margin)
}

// The chance of an odd number of flips in a group, which is (1 - (1 - 2 * rate)^bits) / 2. It's
// written this way to stay accurate for tiny rates.
//
// If `group_bits` has a fraction, that share of the groups have one bit more than the rest.
pub fn failure_chance(group_bits: F64, rate: F64) -> F64 {
  whole_bits = group_bits.floor()
  just_one(-(whole_bits * (-2.0 * rate).log1p()).expm1() / 2.0, (group_bits - whole_bits) * rate)
}

// About how fast that chance rises with the rate.
fn failure_slope(group_bits: F64, rate: F64) -> F64 {
  group_bits * (1.0 - 2.0 * rate).pow(group_bits - 1.0)
}

// How badly a rate explains the counts, as a deviance: 0 if it predicts each of them exactly.
fn misfit(sizes: [Evidence], rate: F64) -> F64 {
  var total = 0.0
  for size in sizes {
    total += deviance(size, failure_chance(size.group_bits, rate))
  }

  total
}

// How badly a chance of failing explains one size's count.
pub fn deviance(size: Evidence, chance: F64) -> F64 {
  expected = F64(size.checks) * chance
  surplus = F64(size.failed) - expected
  failing = log_ratio(size.failed, expected, surplus)
  passing = log_ratio(size.checks - size.failed, F64(size.checks) - expected, -surplus)
  2.0 * (failing + passing)
}

// Returns count * ln(count / expected), where `surplus` is count - expected. Going by the surplus
// keeps the digits when the two are close, but would round a count that's far too small to 0.
fn log_ratio(count: Size, expected: F64, surplus: F64) -> F64 {
  if count == 0 { return 0.0 }

  ratio = F64(count) / expected
  F64(count) * if ratio < 0.5 { ratio.ln() } else { (surplus / expected).log1p() }
}

// However the flips fall, each failed check has at least one.
fn least_rate(sizes: [Evidence]) -> F64 {
  sizes.sum(size => F64(size.failed)) / sizes.sum(size => F64(size.checks) * size.group_bits)
}

// The same for one size, less what might be bad luck in where the flips fell.
fn least_likely_rate(size: Evidence) -> F64 {
  seen = F64(size.failed) / F64(size.checks) / size.group_bits
  min(failure_bound(size, 0.0) / size.group_bits, seen)
}

// The misfit levels off wherever a size saturates, and can have more than one dip. So this scans
// for the deepest before it narrows in.
fn best_rate(sizes: [Evidence]) -> F64 {
  if sizes.all(size => size.failed == 0) { return 0.0 }

  var best = noise_rate, least = F64.infinity(), rate = least_rate(sizes)
  for _ in 0..scan_steps {
    if rate >= noise_rate { break }

    here = misfit(sizes, rate)
    if here < least { (best, least) = (rate, here) }
    rate *= scan_ratio
  }

  var low = best / scan_ratio, high = min(best * scan_ratio, noise_rate)
  for _ in 0..search_steps {
    third = (high - low) / 3.0
    if misfit(sizes, low + third) < misfit(sizes, high - third) {
      high -= third
    } else {
      low += third
    }
  }

  low
}

// Goes from a value that's plausible toward an end, and returns where values stop being plausible.
pub fn farthest(
  start: F64,
  end: F64,
  is_plausible: fn(F64) -> Bool,
  steps: Size = search_steps,
) -> F64 {
  if is_plausible(end) { return end }

  var inside = max(start, tiny_rate), outside = max(end, tiny_rate)
  for _ in 0..steps {
    middle = (inside * outside).sqrt()
    if is_plausible(middle) { inside = middle } else { outside = middle }
  }

  outside
}
