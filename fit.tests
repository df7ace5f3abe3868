fn is_close(actual: F64, expected: F64) -> Bool { (actual / expected - 1.0).abs() < 1e-5 }

expect tiny_rate * scan_ratio.powi(scan_steps) >= noise_rate

test "the chance of failing is that of an odd number of flips" {
  rate = each(1e-15, 1e-6, 0.01, 0.3, 0.5)
  var odd = 0.0
  for bits in 1..=400 {
    odd = odd * (1.0 - rate) + (1.0 - odd) * rate
    expect is_close(failure_chance(F64(bits), rate), odd)
  }
}

test "where groups differ by a bit, it's the mean of their chances" {
  rate = each(1e-15, 0.01, 0.3, 0.5)
  mean = 0.75 * failure_chance(4.0, rate) + 0.25 * failure_chance(5.0, rate)
  expect is_close(failure_chance(4.25, rate), mean)
}

test "one size gives the rate that inverts its share of failures" {
  // 2 * 0.1 * 0.9 is 18%.
  found = estimate_steady([Evidence { group_bits: 2.0, checks: 1000, failed: 180 }])
  expect is_close(found.rate, 0.1)

  // These were worked out separately, from the binomial likelihood.
  expect is_close(found.low, 0.0817620) and is_close(found.high, 0.1209688)
}

test "counts that are just as expected give their rate back" {
  rate = each(1e-12, 1e-7, 1e-3, 0.01)
  checks = 1 << 55
  sizes = [2.0, 4.0, 13.0, 49.0].map(group_bits => {
    expected = F64(checks) * failure_chance(group_bits, rate)
    Evidence { group_bits, checks, failed: expected.round().to_int() else panic("too large") }
  })

  found = estimate_steady(sizes)
  expect is_close(found.rate, rate)
  expect 0.99 * rate < found.low < rate < found.high < 1.01 * rate
}

test "no failures give a rate of 0, and a bound of about three flips in all the bits" {
  found = estimate_steady([Evidence { group_bits: 100.0, checks: 1_000_000, failed: 0 }])
  expect found.rate == 0.0 and found.low == 0.0
  expect is_close(found.high, 3.3175e-8)
}

test "one failure in the largest tally gives a tiny rate" {
  found = estimate_steady([Evidence { group_bits: 312.0, checks: 1 << 55, failed: 1 }])
  expect is_close(found.rate, 1.0 / (312.0 * F64(1 << 55)))
  expect found.rate < found.high < 10.0 * found.rate
}

// The plain version tries a grid of fades that last from one to four packets, and returns the
// highest mean rate of those that fit.
fn plain_high(sizes: [Evidence], packets: Int) -> F64 {
  steady = estimate_steady(sizes)
  limit = misfit(sizes, steady.rate) + bounds_margin
  var high = 0.0
  for quarters in 4..=4 * min(packets, 4) {
    share = F64(quarters) / F64(4 * packets)
    for usual_step in 0..=120 {
      usual = steady.high * F64(usual_step) / 120.0
      for worst_step in 0..130 {
        worst = 0.5 * F64(0.93).powi(worst_step)
        var total = 0.0
        for size in sizes {
          chance = (1.0 - share) * failure_chance(size.group_bits, usual)
            + share * failure_chance(size.group_bits, worst)
          total += deviance(size, chance)
        }

        if total <= limit { high = max(high, (1.0 - share) * usual + share * worst) }
      }
    }
  }

  high
}

test "the upper bound is close to the worst fade that fits the counts" {
  (packets, counts): (Int, List<Int>) = each(
    (1000, [0, 0, 0, 0, 0]),
    (1000, [0, 0, 1, 2, 19]),
    (1000, [80, 144, 427, 1510, 7440]),
    (100, [6, 13, 41, 150, 742]),
    (10, [13, 24, 66]),
    (2, [1, 1, 4, 10, 16]),
  )

  sizes = List.filled_by(counts.size, level => {
    group_bits = [2.0, 4.0, 13.0, 49.0, 312.0][level]
    Evidence { group_bits, checks: 32 * packets, failed: counts[level] }
  })

  found = estimate(sizes, packets)
  steady = estimate_steady(sizes)
  expect found.rate == steady.rate and found.low == steady.low
  expect 0.95 < found.high / plain_high(sizes, packets) < 1.1
}
