// Real packets on links where some have a higher error rate than the rest.

import eec { Code }
import random
import ../simulation/runs { Run }
import ./helpers { bounds_hold }

test "a link that fades or drops out is called uneven, and its mean rate is within the bounds" {
  (usual_rate, faded_rate, faded) =
    each((1e-6, 0.5, 500), (1e-6, 0.5, 10), (1e-4, 0.02, 200), (1e-3, 0.1, 100))
  var rng = random.new(1)
  sent = Run { packets: 1000, usual_rate, faded, faded_rate }.send(edit rng, Code(1500, 1))
  reading = sent.tally.reading()
  truth = sent.true_rate()
  expect reading is :uneven(found) and bounds_hold(found, truth)
  expect reading is :uneven(found) and truth / 3.0 < found.rate < 1.5 * truth
}

test "the bounds hold the mean rate 95 times in 100, even if a fade is too slight to show" {
  set_time_limit(120s)
  (payload_size, packets, usual_rate, faded, faded_rate, is_hidden) = each(
    (1500, 1000, 1e-3, 1, 0.5, false),
    (1500, 300, 1e-4, 1, 0.01, false),
    (1500, 40, 1e-3, 4, 0.01, false),
    (1500, 40, 0.02, 3, 0.5, false),
    (1500, 2, 1e-9, 1, 0.01, false),
    (1500, 2, 0.02, 1, 0.5, false),
    (1500, 300, 1e-3, 1, 0.005, true),
    (1500, 300, 1e-4, 1, 0.001, true),
    (1500, 40, 1e-3, 4, 0.003, true),
    (1500, 40, 0.02, 3, 0.06, true),
    (256, 100, 1e-3, 1, 0.1, true),
    (64, 300, 1e-4, 1, 0.5, true),
    (8, 100, 1e-9, 1, 0.5, true),
  )

  code = Code(payload_size, 1)
  run = Run { packets, usual_rate, faded, faded_rate }
  var rng = random.new(1), held = 0, measured = 0
  for _ in 0..60 {
    sent = run.send(edit rng, code)
    reading = sent.tally.reading()
    if reading is :measured(_) { measured += 1 }
    if reading.estimate() is some(found) and bounds_hold(found, sent.true_rate()) { held += 1 }
  }

  expect held >= 57

  // Otherwise this would only try the wide bounds of an uneven reading.
  if is_hidden { expect measured >= 30 }
}

// A bound that took a steady-looking link to be steady would miss about half of these.
test "measured bounds hold the mean 95 times in 100, on the deepest fades that pass for steady" {
  (payload_size, packets, usual_rate, faded, faded_rate) = each(
    (500, 10, 2e-3, 1, 0.03),
    (1500, 10, 1e-3, 1, 8e-3),
    (1500, 10, 1e-3, 5, 8e-3),
    (1500, 10, 0.01, 1, 0.08),
    (1500, 40, 1e-3, 4, 5e-3),
    (500, 200, 5e-3, 20, 0.015),
  )

  code = Code(payload_size, 1)
  run = Run { packets, usual_rate, faded, faded_rate }
  var rng = random.new(1), held = 0, measured = 0
  for _ in 0..500 {
    sent = run.send(edit rng, code)
    :measured(found) = sent.tally.reading() else continue
    measured += 1
    if bounds_hold(found, sent.true_rate()) { held += 1 }
  }

  expect measured >= 150 and 100 * held >= 95 * measured
}
