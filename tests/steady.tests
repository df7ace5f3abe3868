// Real packets on links that flip every bit at one rate.

import eec { Code }
import random
import ../simulation/runs { Run }
import ./helpers { bounds_hold, count_tries }

test "a few packets of a steady link give bounds that hold its rate 95 times in 100" {
  set_time_limit(120s)
  (payload_size, packets) = each((1500, 1), (1500, 8), (64, 16))
  error_rate = each(1e-5, 2e-4, 1e-3, 2.6e-3, 0.016, 0.06, 0.15)
  code = Code(payload_size, 1)
  held = count_tries(200, (edit rng) => {
    reading = Run.steady(packets, error_rate).send(edit rng, code).tally.reading()
    reading is :measured(found) and bounds_hold(found, error_rate)
  })

  expect held >= 190
}

test "many packets give a steady reading, at any rate that can be measured" {
  // At 0.25, a packet of pure noise looks much like the rest, so the upper bound allows for some.
  (error_rate, packets, most) = each(
    (1e-5, 20_000, 1.15),
    (1e-4, 2000, 1.15),
    (1e-3, 300, 1.15),
    (0.02, 300, 1.15),
    (0.25, 300, 1.6),
  )

  var rng = random.new(1)
  sent = Run.steady(packets, error_rate).send(edit rng, Code(1500, 1))
  :measured(found) = sent.tally.reading() else panic("no rate")
  expect 0.85 * error_rate < found.low < error_rate < found.high < most * error_rate
  expect found.rate < 1.05 * error_rate
}

test "a steady link's bounds are within 15% of its rate 95 times in 100, however long it runs" {
  set_time_limit(300s)
  (error_rate, packets) =
    each((1e-5, 20_000), (1e-4, 2000), (1e-3, 300), (5e-3, 300), (0.02, 300), (1e-4, 100_000))

  code = Code(1500, 1)
  close = count_tries(100, (edit rng) => {
    sent = Run.steady(packets, error_rate).send(edit rng, code)
    :measured(found) = sent.tally.reading() else return false
    0.85 * error_rate < found.low < error_rate < found.high < 1.15 * error_rate
  })

  expect close >= 95
}
