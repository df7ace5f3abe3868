import ./simulation/tallies { read_totals }
import ./tally { Tally }

test "a reading prints in a few words" {
  estimate = Estimate { rate: 0.000125, low: 0.00009999, high: 0.5 }
  expect "{Reading.measured(estimate)}" == "1.25e-4 (1.00e-4 to 5.00e-1)"
  expect "{Reading.uneven(estimate)}" == "uneven, roughly 1.25e-4 (1.00e-4 to 5.00e-1)"
  expect "{read_totals(1000, [0; 5])}" == "no errors seen (under 2.94e-7)"
  expect "{Reading.beyond_measurement}" == "beyond measurement"
  expect "{Reading.too_few_packets}" == "too few packets"
}

test "a reading is better if its upper bound is under the other's lower bound" {
  a = read_totals(1000, [6, 13, 42, 156, 968])
  b = read_totals(1000, [64, 128, 411, 1495, 7432])
  c = read_totals(1000, [77, 153, 492, 1776, 8431])
  d = read_totals(1000, [16_000; 5])
  expect "{a}".ends_with("(9.26e-5 to 1.53e-4)") and "{b}".ends_with("(9.70e-4 to 1.55e-3)")
  expect "{c}".ends_with("(1.16e-3 to 1.81e-3)") and d == :beyond_measurement
  expect a.compare(b) == :better and b.compare(a) == :worse
  expect b.compare(c) == :unclear and c.compare(b) == :unclear
  expect c.compare(d) == :better and d.compare(c) == :worse
  expect d.compare(d) == :unclear
  expect a.compare(Tally(1500).reading()) == :unclear
}

test "a reading that's nearly beyond measurement isn't better than one that is" {
  near = read_totals(300, [3697, 4499, 4783, 4861, 4677])
  expect "{near}".ends_with("(2.47e-1 to 3.98e-1)")
  expect near.compare(:beyond_measurement) == :unclear
}

fn between(low: F64, high: F64) -> Estimate { Estimate { rate: low, low, high } }

test "bounds that touch are unclear, whether the readings are measured or uneven" {
  (high, expected) = each((0.199, Comparison.better), (0.2, Comparison.unclear))
  lower = each(Reading.measured(between(0.1, high)), :uneven(between(0.1, high)))
  higher =
    each(Reading.measured(between(0.2, 0.3)), :uneven(between(0.2, 0.3)), :beyond_measurement)

  expect lower.compare(higher) == expected
}

test "a made-up estimate with its bounds out of order isn't better than itself" {
  backward = Reading.measured(between(0.3, 0.1))
  expect backward.compare(backward) == :unclear
}
