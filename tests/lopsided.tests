// Steady links that flip some bits of a byte more often than others.

import eec { Code, Meter, PayloadSize, Reading, Tally }
import random
import ../simulation/tallies { totals_of }
import ./runs { Groups, Ratios, Run }
import ./traffic { draw_between, draw_up_to, send, send_by_bit }

// The ratios were 1, 2, 4, 8, 1, 2, 4, 8, and the seed was 2027.
test "the bounds hold the share that was flipped in 2,000 packets" {
  reading = Tally.from_list([
    1500, 2000, 1, 7, 1323, 2669, 7552, 20470, 31986,
    2123, 6037, 35176, 223188, 527154, 3, 6, 11, 19, 26,
  ]).reading()

  expect reading is :measured(found) and 7.5e-3 < found.low <= 1.001e-2 <= found.high < 1.25e-2
}

// The runs of which something holds under 95 times in 100, with a seed drawn for each of 200 tries.
fn falling_short(
  payload_size: PayloadSize,
  runs: [Run],
  holds: fn(edit random.Rng, Run, Groups) -> Bool,
) -> List<Run> {
  var rng = random.new(1)
  dealt = List.filled_by(200, _ => Groups.dealt(payload_size, rng.next()))
  runs.filter(run => dealt.count(groups => holds(edit rng, run, groups)) < 190)
}

test "the bounds hold the mean 95 times in 100, in short runs and long ones" {
  set_time_limit(300s)
  ratios = each(Ratios.qam_16, :qam_256)
  runs = [1e-5, 2.7e-3, 1e-2, 0.02].flat_map(usual_rate => {
    [1, 30, 600, 2000, 1 << 50].map(packets => Run { packets, usual_rate, ratios })
  })

  missed = falling_short(1500, runs, (edit rng, run, groups) => {
    reading = run.draw(edit rng, groups).reading()
    reading.estimate() is some(found) and found.low <= run.usual_rate <= found.high
  })

  expect missed == []
}

test "so do those of a link that also loses or inverts a few packets, which is uneven" {
  set_time_limit(300s)
  runs = [
    Run { packets: 2000, lost: 1, usual_rate: 1e-2 },
    Run { packets: 2000, lost: 5, usual_rate: 1e-2 },
    Run { packets: 2000, inverted: 1, usual_rate: 1e-2 },
    Run { packets: 100_000, lost: 5, usual_rate: 1e-4 },
    Run { packets: 1 << 40, lost: 1, usual_rate: 1e-7 },
    Run { packets: 1 << 50, inverted: (1 << 50) / 80, usual_rate: 1e-2 },
  ].map(run => Run { ..run, ratios: :qam_256 })

  missed = falling_short(
    each(500, 1500),
    runs,
    (edit rng, run, groups) => run.reads_truly(edit rng, groups),
  )
  expect missed == []
}

// Odd bits were flipped twice as often as even ones, and the seed was 2027.
test "3 million packets don't give a good link a useless upper bound" {
  reading = Tally.from_list([
    1500, 3000000, 1, 3, 18638, 39327, 125103, 471430, 2902786,
    18748, 39821, 130153, 543418, 5623770, 2, 3, 4, 4, 9,
  ]).reading()

  var rng = random.new(1)
  expect is_close(reading, 1e-4)
  expect reading.compare(send(edit rng, Code(1500, 2027), 2000, 1e-2).reading()) == :better
}

// Whether it's measured, with bounds that hold the rate and are within 25% of it.
fn is_close(reading: Reading, rate: F64) -> Bool {
  reading is :measured(found) and 0.75 * rate < found.low <= rate <= found.high < 1.25 * rate
}

test "nor do 600 ticks of a meter on a still dish" {
  code = Code(1500, 12)
  var rng = random.new(1), meter = Meter(1500, 600)
  for _ in 0..600 {
    meter.tick(send_by_bit(edit rng, code, 100, Ratios.qam_16.rates(1e-3)))
  }

  expect meter.span() == 600 and is_close(meter.reading, 1e-3)
}

test "it's measured within 25%, from as few packets as the 15% promise needs to the largest tally" {
  set_time_limit(300s)
  ratios = each(Ratios.qam_16, :qam_256)

  // At 2.7e-3 and 0.0165, the largest size that was usable has just been left out.
  least = [(1e-5, 20_000), (1e-4, 2000), (1e-3, 300), (2.7e-3, 300), (0.0165, 300), (0.02, 300)]
  runs = least.flat_map(((usual_rate, fewest)) => {
    [fewest, 10 * fewest, 1000 * fewest, 1 << 50].map(packets => Run {
      packets,
      usual_rate,
      ratios,
    })
  })

  missed = falling_short(1500, runs, (edit rng, run, groups) => {
    is_close(run.draw(edit rng, groups).reading(), run.usual_rate)
  })

  expect missed == []
}

test "so are 60,000 packets at 1e-3, for 95 of the seeds from 1 to 100" {
  var rng = random.new(1), close = 0
  run = Run { packets: 60_000, usual_rate: 1e-3, ratios: :qam_256 }
  for seed in 1..=100 {
    if is_close(run.draw(edit rng, Groups.dealt(1500, u64(seed))).reading(), 1e-3) { close += 1 }
  }

  expect close >= 95
}

test "one lost packet leaves its upper bound under three times the mean" {
  set_time_limit(120s)
  runs = [1e-5, 1e-3, 1e-2].map(usual_rate => {
    Run { packets: 100_000_000, lost: 1, usual_rate, ratios: :qam_256 }
  })

  missed = falling_short(1500, runs, (edit rng, run, groups) => {
    run.draw(edit rng, groups).reading() is :uneven(found) and found.high < 3.0 * run.mean_rate()
  })

  expect missed == []
}

// The sizes disagree on a fade too, so allowing for lopsided links mustn't let one through.
test "the bounds hold the mean of a fade, in runs of any length" {
  set_time_limit(120s)
  ratios = each(Ratios.alike, :qam_256)
  var rng = random.new(1), held = 0
  for _ in 0..400 {
    groups = Groups.dealt(500, rng.next())
    packets = 10 * draw_up_to(edit rng, 1 << 46)
    faded = packets / (1 + draw_up_to(edit rng, min(packets - 1, 10_000)))
    usual_rate = draw_between(edit rng, 1e-6, 0.02)
    worst = usual_rate * draw_between(edit rng, 1.0, 10.0)
    var tally = groups.draw(edit rng, packets - faded, ratios.rates(usual_rate))
    tally.add(groups.draw(edit rng, faded, ratios.rates(worst)))
    mean = usual_rate + (worst - usual_rate) * F64(faded) / F64(packets)
    if tally.reading().estimate() is some(found) and found.low <= mean <= found.high { held += 1 }
  }

  expect held >= 380
}

// With no spread to show them, these would pass for a lopsided link forever.
test "totals alone still show inverted packets in a long run" {
  run = Run { packets: 1_000_000, inverted: 10_000, usual_rate: 1e-2 }
  var rng = random.new(1)
  reading = totals_of(run.draw(edit rng, Groups.sized(1500))).reading()
  expect reading is :uneven(found) and found.low <= run.mean_rate() <= found.high
}
