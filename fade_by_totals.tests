// The plain version tries a grid of fades that last from one to four packets, and returns the
// highest mean rate of those that fit.
fn plain_high(sizes: [Evidence], packets: Int) -> F64 {
  steady = fit.estimate_steady(sizes)
  limit = fit.misfit(sizes, steady.rate) + fit.bounds_margin
  var high = 0.0
  for quarters in 4..=4 * min(packets, 4) {
    share = F64(quarters) / F64(4 * packets)
    for usual_step in 0..=120 {
      usual = steady.high * F64(usual_step) / 120.0
      for worst_step in 0..130 {
        worst = 0.5 * F64(0.93).powi(worst_step)
        var total = 0.0
        for size in sizes {
          chance = (1.0 - share) * failure_chance(size.group_bits, usual)
            + share * failure_chance(size.group_bits, worst)
          total += deviance(size, chance)
        }

        if total <= limit { high = max(high, (1.0 - share) * usual + share * worst) }
      }
    }
  }

  high
}

test "the upper bound is close to the worst fade that fits the counts" {
  (packets, counts): (Int, List<Int>) = each(
    (1000, [0, 0, 0, 0, 0]),
    (1000, [0, 0, 1, 2, 19]),
    (1000, [80, 144, 427, 1510, 7440]),
    (100, [6, 13, 41, 150, 742]),
    (10, [13, 24, 66]),
    (2, [1, 1, 4, 10, 16]),
  )

  sizes = List.filled_by(counts.size, level => {
    group_bits = [2.0, 4.0, 13.0, 49.0, 312.0][level]
    Evidence { group_bits, checks: 32 * packets, failed: counts[level] }
  })

  found = estimate_allowing_fades(sizes, packets)
  steady = fit.estimate_steady(sizes)
  expect found.rate == steady.rate and found.low == steady.low
  expect 0.95 < found.high / plain_high(sizes, packets) < 1.1
}
