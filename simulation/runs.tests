test "a run flips the share of its bits that its mean rate says" {
  (run, mean_rate) = each(
    (Run.steady(1000, 1e-2), 1e-2),
    (Run { packets: 1000, usual_rate: 1e-2, ratios: :qam_256 }, 1e-2),
    (Run { packets: 1000, usual_rate: 1e-2, faded: 100, faded_rate: 0.1 }, 0.019),
    (Run { packets: 1000, usual_rate: 0.0, lost: 250, inverted: 250 }, 0.375),
    (Run { packets: 100, usual_rate: 0.1, inverted: 100 }, 0.9),
  )

  var rng = random.new(1)
  expect (run.mean_rate() / mean_rate - 1.0).abs() < 1e-12
  expect (run.send(edit rng, Code(1500, 1)).true_rate() / mean_rate - 1.0).abs() < 0.01
}
