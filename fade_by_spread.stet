// Bounds the fade that could hide among packets that look alike.
//
// A deep fade would show in the worst counts or in the scatter. So this is usually a closer bound
// on the mean rate than fade_by_totals.stet gives.

import ./fit { farthest, noise_rate, rough_steps }
import ./spread { Spread, chance_of_at_least, checks_per_size, count_variance }

// A fade is ruled out if its packets would all stay within the worst counts less often than this,
// or if it would give this many standard deviations more scatter than there is.
const hiding_chance = 0.02
const hiding_sigmas = 2.33

// With fewer packets than this, one lucky packet moves the mean too far to rule out a fade.
const min_packets = 10.0

// Nor is one ruled out above this rate, where a packet of pure noise looks much like the rest.
const max_rate = 0.1

// This many doublings get from one faded packet to the largest tally.
const doublings = 50

// An upper bound on the mean rate of a link that looks steady. The sizes mustn't be saturated.
//
// More of the flips cancel in a faded packet, so a fade has a higher mean rate than a steady link
// that fails as many checks. This tries fades of each length, each as deep as could go unseen, that
// fail as many as the worst steady link that fits.
pub fn highest_mean_rate(sizes: [Spread]) -> F64 {
  first = sizes.first() else return noise_rate
  steady = fit.estimate_steady(sizes.map(size => size.total)).high
  if first.packets() < min_packets or steady > max_rate { return noise_rate }

  allowed = failures_at(sizes, steady)
  var highest = steady, share = 1.0 / first.packets()
  for _ in 0..doublings {
    if share >= 1.0 { break }

    faded = farthest(steady, noise_rate, rate => {
      // The rest have at most this rate, since fewer of their flips cancel than at the steady one.
      rest = steady * failures_left(sizes, allowed, share, rate) / allowed
      rest >= 0.0 and could_hide(sizes, rest, share, rate)
    }, rough_steps)

    left = failures_left(sizes, allowed, share, faded)
    usual = farthest(0.0, steady, rate => failures_at(sizes, rate) <= left, rough_steps)
    highest = max(highest, share * faded + (1.0 - share) * usual)
    share *= 2.0
  }

  highest
}

// The failures that are expected from one check of each size.
fn failures_at(sizes: [Spread], rate: F64) -> F64 { sizes.sum(size => size.chance_at(rate)) }

// What the other packets must have, for a fade's failures to average `allowed`.
fn failures_left(sizes: [Spread], allowed: F64, share: F64, faded: F64) -> F64 {
  (allowed - share * failures_at(sizes, faded)) / (1.0 - share)
}

// Whether a share of these packets could have had the `faded` rate, and the rest the `usual` one.
fn could_hide(sizes: [Spread], usual: F64, share: F64, faded: F64) -> Bool {
  var chance = 1.0
  for size in sizes {
    if not has_scatter_for(size, usual, share, faded) { return false }

    // Even the packet that had the worst count would stay within it only half the time, so that
    // much isn't held against a fade.
    within = max(1.0 - chance_of_at_least(Int(size.worst) + 1, size.chance_at(faded)), 0.0)
    chance *= min(2.0 * within.pow(share * size.packets()), 1.0)
  }

  chance >= hiding_chance
}

fn has_scatter_for(size: Spread, usual: F64, share: F64, faded: F64) -> Bool {
  chance = size.chance_at(faded)
  chance_variance = share * (1.0 - share) * (chance - size.chance_at(usual)).powi(2)
  expected = size.packets() * F64(checks_per_size * (checks_per_size - 1)) * chance_variance
  variance = size.scatter_variance() + 4.0 * count_variance(chance) * expected
  expected <= max(size.excess_scatter(), 0.0) + hiding_sigmas * variance.sqrt()
}
