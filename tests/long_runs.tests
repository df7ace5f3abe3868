// Readings after more packets than a test could send.

import eec { Code, PayloadSize, Tally }
import random
import ../simulation/drawn { Groups }
import ../simulation/runs { Run }
import ../simulation/tallies { totals_of }
import ./helpers { bounds_hold, count_tries, draw_between, draw_up_to, reads_truly }

// Of every four packets, two were undamaged, one was pure noise and one was inverted.
test "430 million packets don't make a terrible link look good" {
  reading = Tally.from_list([
    1500, 430000000, 1, 55,
    1719971347, 1720003966, 5159938872, 5159995620, 1720030486,
    28379026093, 28380092508, 138458074996, 138459879134, 28381202082,
    31, 31, 32, 32, 31,
  ]).reading()

  var rng = random.new(1)
  steady = Run.steady(2000, 0.15).send(edit rng, Code(1500, 2027)).tally
  expect reading is :uneven(found) and bounds_hold(found, 0.375)
  expect reading.compare(steady.reading()) != :better
}

test "lost and inverted packets are uneven, with bounds that hold the mean, however many come" {
  set_time_limit(120s)
  payload_size = each(500, 1500)
  packets = each(1_000_000, 3_000_000_000, 1 << 50)
  run = each(
    Run { packets, inverted: packets / 80, usual_rate: 1e-2 },
    Run { packets, lost: packets / 5, inverted: packets / 10, usual_rate: 0.0 },
    Run { packets, lost: packets / 4, inverted: packets / 4, usual_rate: 1e-4 },
    Run { packets, inverted: packets / 2, usual_rate: 1e-2 },
    Run { packets, lost: packets / 2, usual_rate: 0.0 },

    // These few add less scatter than the lost ones could by luck, but more flips.
    Run { packets, lost: packets / 4, inverted: packets.isqrt(), usual_rate: 0.0 },
  )

  groups = Groups.sized(payload_size)
  expect count_tries(100, (edit rng) => reads_truly(edit rng, run, groups)) >= 95
}

test "any mix of strays, from one packet to half of any run, is uneven with bounds that hold" {
  set_time_limit(120s)
  doublings = 4 + 5 * each(0..10)
  held = count_tries(300, (edit rng) => {
    groups = Groups.sized(499 + draw_up_to(edit rng, 1 << 20))
    packets = min((1 << doublings) * draw_up_to(edit rng, 32), 1 << 50)

    // Going by ratios alone would seldom give a large share of a long run.
    strays = if rng.chance(0.5) {
      packets / 2 / draw_up_to(edit rng, 8)
    } else {
      draw_up_to(edit rng, packets / 2)
    }

    fewer = draw_up_to(edit rng, strays + 1) - 1
    lost = if rng.chance(0.5) { fewer } else { strays - fewer }
    usual_rate = draw_between(edit rng, 1e-9, 1e-2)
    run = Run { packets, lost, inverted: strays - lost, usual_rate }
    reads_truly(edit rng, run, groups)
  }, seed: doublings)

  expect held >= 285
}

// Otherwise an upper bound of 1 would pass the tests of lost packets.
test "a link that only loses packets keeps an upper bound under twice its mean" {
  packets = each(1_000_000, 3_000_000_000, 1 << 50)
  run = Run { packets, lost: packets / each(2, 10, 1000), usual_rate: 1e-5 }
  var rng = random.new(1)
  reading = run.draw(edit rng, Groups.sized(1500)).reading()
  expect reading is :uneven(found) and found.high < 2.0 * run.mean_rate()
}

// These are the expected counts at 1e-2, with no luck in them.
test "20 billion packets don't make a steady link uneven" {
  counts = [12672000000, 24842188800, 73912835437, 263114496454]
  reading = Tally.from_counts(402, 20_000_000_000, counts).reading()
  expect reading is :measured(found) and bounds_hold(found, 1e-2)
}

// The largest groups of these sizes don't all have the same number of bits.
test "a steady link is measured in the largest tally, with bounds that hold its rate" {
  groups = Groups.sized(each(201, 399, 402, 510, 1502))
  run = Run { packets: 1 << 50, usual_rate: 1e-2 }
  expect count_tries(100, (edit rng) => reads_truly(edit rng, run, groups)) >= 95
}

test "a steady link is measured at any payload size and rate, by its whole tally or its totals" {
  set_time_limit(120s)
  largest_size = each(2048, 1 << 48)
  packets = each(1000, 1_000_000_000, 1 << 40, 1 << 50)
  var rng = random.new(1), whole = 0, by_totals = 0
  for _ in 0..300 {
    payload_size = PayloadSize(draw_up_to(edit rng, largest_size))

    // Most of these leave the largest groups short of saturated, where their size matters most.
    rate = min(draw_between(edit rng, 0.01, 100.0) / F64(payload_size), 0.2)
    tally = Run { packets, usual_rate: rate }.draw(edit rng, Groups.sized(payload_size))
    if tally.reading() is :measured(found) and bounds_hold(found, rate) { whole += 1 }
    if totals_of(tally).reading() is :measured(found) and bounds_hold(found, rate) {
      by_totals += 1
    }
  }

  expect whole >= 285 and by_totals >= 285
}

// Each size has its own unluckiest packet, and at this rate they come nearest to standing out.
test "a steady link with the most group sizes is measured in the largest tally" {
  set_time_limit(300s)
  groups = Groups.sized(1 << 48)
  run = Run { packets: 1 << 50, usual_rate: 9.5779e-12 }
  expect count_tries(2000, (edit rng) => reads_truly(edit rng, run, groups)) >= 1900
}
