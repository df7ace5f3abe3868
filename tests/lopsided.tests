// Steady links that flip some bits of a byte more often than others.

import eec { Code, Meter, PayloadSize, Reading, Tally }
import random
import ../simulation/damage { flip_bits, send_damaged }
import ../simulation/drawn { Groups }
import ../simulation/runs { Ratios, Run }
import ../simulation/tallies { totals_of }
import ./helpers { bounds_hold, count_tries, draw_between, draw_up_to, reads_truly }

// The ratios were 1, 2, 4, 8, 1, 2, 4, 8, and the seed was 2027.
test "a lopsided link's bounds hold the share that was flipped in 2,000 packets" {
  reading = Tally.from_list([
    1500, 2000, 1, 7, 1323, 2669, 7552, 20470, 31986,
    2123, 6037, 35176, 223188, 527154, 3, 6, 11, 19, 26,
  ]).reading()

  expect reading is :measured(found) and 7.5e-3 < found.low <= 1.001e-2 <= found.high < 1.25e-2
}

// The groups that 200 drawn seeds deal. That's slow, so a test tries all its runs on the same ones.
fn deal_groups(edit rng: random.Rng, payload_size: PayloadSize) -> List<Groups> {
  List.filled_by(200, _ => Groups.dealt(payload_size, rng.next()))
}

test "a lopsided link's bounds hold its mean 95 times in 100, in short runs and long ones" {
  set_time_limit(300s)
  ratios = each(Ratios.qam_16, :qam_256)
  runs = [1e-5, 2.7e-3, 1e-2, 0.02].flat_map(usual_rate => {
    [1, 30, 600, 2000, 1 << 50].map(packets => Run { packets, usual_rate, ratios })
  })

  var rng = random.new(1)
  dealt = deal_groups(edit rng, 1500)
  missed = runs.filter(run => {
    held = dealt.count(groups => {
      reading = run.draw(edit rng, groups).reading()
      reading.estimate() is some(found) and bounds_hold(found, run.usual_rate)
    })

    held < 190
  })

  expect missed == []
}

test "a lopsided link that loses or inverts a few packets is uneven, and the bounds hold its mean" {
  set_time_limit(300s)
  runs = [
    Run { packets: 2000, lost: 1, usual_rate: 1e-2 },
    Run { packets: 2000, lost: 5, usual_rate: 1e-2 },
    Run { packets: 2000, inverted: 1, usual_rate: 1e-2 },
    Run { packets: 100_000, lost: 5, usual_rate: 1e-4 },
    Run { packets: 1 << 40, lost: 1, usual_rate: 1e-7 },
    Run { packets: 1 << 50, inverted: (1 << 50) / 80, usual_rate: 1e-2 },
  ].map(run => Run { ..run, ratios: :qam_256 })

  var rng = random.new(1)
  dealt = deal_groups(edit rng, each(500, 1500))
  missed = runs.filter(run => dealt.count(groups => reads_truly(edit rng, run, groups)) < 190)
  expect missed == []
}

// Odd bits were flipped twice as often as even ones, and the seed was 2027.
test "3 million packets don't give a good lopsided link a useless upper bound" {
  reading = Tally.from_list([
    1500, 3000000, 1, 3, 18638, 39327, 125103, 471430, 2902786,
    18748, 39821, 130153, 543418, 5623770, 2, 3, 4, 4, 9,
  ]).reading()

  var rng = random.new(1)
  steady = Run.steady(2000, 1e-2).send(edit rng, Code(1500, 2027)).tally
  expect reading is :measured(found) and bounds_hold(found, 1e-4, within: 0.25)
  expect reading.compare(steady.reading()) == :better
}

test "a meter keeps 600 ticks of a lopsided link, and measures it within 25%" {
  code = Code(1500, 12)
  tick = Run { packets: 100, usual_rate: 1e-3, ratios: :qam_16 }
  var rng = random.new(1), meter = Meter(1500, 600)
  for _ in 0..600 { meter.tick(tick.send(edit rng, code).tally) }

  expect meter.span() == 600
  expect meter.reading is :measured(found) and bounds_hold(found, 1e-3, within: 0.25)
}

test "a lopsided link is measured within 25%, from the fewest packets promised to the most" {
  set_time_limit(300s)
  ratios = each(Ratios.qam_16, :qam_256)

  // At 2.7e-3 and 0.0165, the largest size that was usable has just been left out.
  least = [(1e-5, 20_000), (1e-4, 2000), (1e-3, 300), (2.7e-3, 300), (0.0165, 300), (0.02, 300)]
  runs = least.flat_map(((usual_rate, fewest)) => {
    [fewest, 10 * fewest, 1000 * fewest, 1 << 50].map(packets => Run {
      packets,
      usual_rate,
      ratios,
    })
  })

  var rng = random.new(1)
  dealt = deal_groups(edit rng, 1500)
  missed = runs.filter(run => {
    held = dealt.count(groups => {
      reading = run.draw(edit rng, groups).reading()
      reading is :measured(found) and bounds_hold(found, run.usual_rate, within: 0.25)
    })

    held < 190
  })

  expect missed == []
}

test "60,000 lopsided packets at 1e-3 are measured within 25%, for 95 of the seeds from 1 to 100" {
  var rng = random.new(1)
  run = Run { packets: 60_000, usual_rate: 1e-3, ratios: :qam_256 }
  dealt = List.filled_by(100, at => Groups.dealt(1500, u64(at + 1)))
  close = dealt.count(groups => {
    reading = run.draw(edit rng, groups).reading()
    reading is :measured(found) and bounds_hold(found, 1e-3, within: 0.25)
  })

  expect close >= 95
}

test "one lost packet leaves a lopsided link's upper bound under three times its mean" {
  set_time_limit(120s)
  runs = [1e-5, 1e-3, 1e-2].map(usual_rate => {
    Run { packets: 100_000_000, lost: 1, usual_rate, ratios: :qam_256 }
  })

  var rng = random.new(1)
  dealt = deal_groups(edit rng, 1500)
  missed = runs.filter(run => {
    held = dealt.count(groups => {
      run.draw(edit rng, groups).reading() is :uneven(found) and found.high < 3.0 * run.mean_rate()
    })

    held < 190
  })

  expect missed == []
}

// The sizes disagree on a fade too, so allowing for lopsided links mustn't let one through.
test "the bounds hold the mean of a fade, in runs of any length" {
  set_time_limit(120s)
  ratios = each(Ratios.alike, :qam_256)
  held = count_tries(400, (edit rng) => {
    groups = Groups.dealt(500, rng.next())
    packets = 10 * draw_up_to(edit rng, 1 << 46)
    faded = packets / (1 + draw_up_to(edit rng, min(packets - 1, 10_000)))
    usual_rate = draw_between(edit rng, 1e-6, 0.02)
    faded_rate = usual_rate * draw_between(edit rng, 1.0, 10.0)
    run = Run { packets, usual_rate, ratios, faded, faded_rate }
    reading = run.draw(edit rng, groups).reading()
    reading.estimate() is some(found) and bounds_hold(found, run.mean_rate())
  })

  expect held >= 380
}

// With no spread to show them, these would pass for a lopsided link forever.
test "totals alone still show inverted packets in a long run" {
  run = Run { packets: 1_000_000, inverted: 10_000, usual_rate: 1e-2 }
  var rng = random.new(1)
  reading = totals_of(run.draw(edit rng, Groups.sized(1500))).reading()
  expect reading is :uneven(found) and bounds_hold(found, run.mean_rate())
}

test "a fault in one bit of every byte is measured" {
  var rng = random.new(1)
  sent = send_damaged(edit rng, Code(1500, 1), [0; 1500], 200, (edit noise, edit packet) => {
    flip_bits(edit noise, edit packet, [0.008, 0.0, 0.0, 0.0, 0.0, 0.0, 0.0, 0.0])
  })

  reading = sent.tally.reading()
  expect reading is :measured(found) and (found.rate / sent.true_rate() - 1.0).abs() < 0.1
}
