// Bounds the fade that could hide in totals that one rate explains.
//
// A packet of pure noise fails only half of its checks, however many bits it has. So a few faded
// packets can add many flips and hardly move the totals. Every measured link starts with the upper
// bound from here. `fade_by_spread.highest_mean_rate` bounds the same mean by how the packets
// differed, and where that's known, a reading takes the lower of the two.

import ./evidence { Evidence }
import ./fit { Estimate, deviance, failure_chance, just_one, noise_rate }

// Each step of scoring gains several digits.
const scoring_steps = 4

// The steady estimate, with its upper bound raised to the mean rate of the worst fade that fits the
// counts. The sizes mustn't be saturated.
pub fn estimate_allowing_fades(sizes: [Evidence], packets: Size) -> Estimate {
  steady = fit.estimate_steady(sizes)
  limit = fit.misfit(sizes, steady.rate) + fit.bounds_margin
  most_added = fit.farthest(0.0, noise_rate, added => {
    fit_fade(sizes, packets, steady.rate, added).misfit(sizes) <= limit
  }, fit.rough_steps)

  worst = fit_fade(sizes, packets, steady.rate, most_added)
  Estimate { ..steady, high: max(steady.high, worst.mean_rate()) }
}

// A link with a usual error rate, on which some share of the packets get more flips on top of that.
data Fade { usual_rate: F64, added_rate: F64, share: F64 }

fn Fade.mean_rate(self) -> F64 { just_one(@usual_rate, @share * @added_rate) }

// The chance that the added flips alone would fail a check.
fn Fade.added_chance(self, group_bits: F64) -> F64 {
  @share * failure_chance(group_bits, @added_rate)
}

fn Fade.misfit(self, sizes: [Evidence]) -> F64 {
  var total = 0.0
  for size in sizes {
    usual = failure_chance(size.group_bits, @usual_rate)
    total += deviance(size, just_one(usual, @added_chance(size.group_bits)))
  }

  total
}

// Of the fades that add a given share of flips, returns the one that's hardest to see. It has them
// in as few packets as will hold them, where they cancel most. Its usual rate is the one that best
// explains the counts, which Fisher's scoring finds by going down from the steady rate.
fn fit_fade(sizes: [Evidence], packets: Size, steady_rate: F64, added: F64) -> Fade {
  share = max(added / noise_rate, 1.0 / F64(packets))
  var fade = Fade { usual_rate: steady_rate, added_rate: added / share, share }
  for _ in 0..scoring_steps {
    var score = 0.0, information = 0.0
    for size in sizes {
      added_chance = fade.added_chance(size.group_bits)
      chance = just_one(failure_chance(size.group_bits, fade.usual_rate), added_chance)
      slope = failure_slope(size.group_bits, fade.usual_rate) * (1.0 - 2.0 * added_chance)
      weight = slope / (chance * (1.0 - chance))
      score += weight * (F64(size.failed) - F64(size.checks) * chance)
      information += weight * slope * F64(size.checks)
    }

    // In pure noise, the usual rate makes no difference.
    if information == 0.0 { break }

    fade.usual_rate = max(0.0, min(fade.usual_rate + score / information, steady_rate))
  }

  fade
}

// About how fast a check's chance of failing rises with the rate.
fn failure_slope(group_bits: F64, rate: F64) -> F64 {
  group_bits * (1.0 - 2.0 * rate).pow(group_bits - 1.0)
}
