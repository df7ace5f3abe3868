fn is_close(actual: F64, expected: F64) -> Bool { (actual / expected - 1.0).abs() < 1e-5 }

expect tiny_rate * scan_ratio.powi(scan_steps) >= noise_rate

test "the chance of failing is that of an odd number of flips" {
  rate = each(1e-15, 1e-6, 0.01, 0.3, 0.5)
  var odd = 0.0
  for bits in 1..=400 {
    odd = odd * (1.0 - rate) + (1.0 - odd) * rate
    expect is_close(failure_chance(F64(bits), rate), odd)
  }
}

test "where a size's groups differ by a bit, its chance of failing is the mean of theirs" {
  rate = each(1e-15, 0.01, 0.3, 0.5)
  mean = 0.75 * failure_chance(4.0, rate) + 0.25 * failure_chance(5.0, rate)
  expect is_close(failure_chance(4.25, rate), mean)
}

test "one size gives the rate that inverts its share of failures" {
  // 2 * 0.1 * 0.9 is 18%.
  found = estimate_steady([Evidence { group_bits: 2.0, checks: 1000, failed: 180 }])
  expect is_close(found.rate, 0.1)

  // These were worked out separately, from the binomial likelihood.
  expect is_close(found.low, 0.0817620) and is_close(found.high, 0.1209688)
}

test "counts that are just as expected give their rate back" {
  rate = each(1e-12, 1e-7, 1e-3, 0.01)
  checks = 1 << 55
  sizes = [2.0, 4.0, 13.0, 49.0].map(group_bits => {
    expected = F64(checks) * failure_chance(group_bits, rate)
    Evidence { group_bits, checks, failed: expected.round().to_int() else panic("too large") }
  })

  found = estimate_steady(sizes)
  expect is_close(found.rate, rate)
  expect 0.99 * rate < found.low < rate < found.high < 1.01 * rate
}

test "no failures give a rate of 0, and a bound of about three flips in all the bits" {
  found = estimate_steady([Evidence { group_bits: 100.0, checks: 1_000_000, failed: 0 }])
  expect found.rate == 0.0 and found.low == 0.0
  expect is_close(found.high, 3.3175e-8)
}

test "one failure in the largest tally gives a tiny rate" {
  found = estimate_steady([Evidence { group_bits: 312.0, checks: 1 << 55, failed: 1 }])
  expect is_close(found.rate, 1.0 / (312.0 * F64(1 << 55)))
  expect found.rate < found.high < 10.0 * found.rate
}
