// Steady links that flip some bits of a byte more often than others.

import eec { Code, Meter, PayloadSize, Reading, Tally }
import random
import ./runs { Groups, Ratios, Run }
import ./traffic { send, send_by_bit }

// The ratios were 1, 2, 4, 8, 1, 2, 4, 8, and the seed was 2027.
test "the bounds hold the share that was flipped in 2,000 packets" {
  reading = Tally.from_list([
    1500, 2000, 1, 7, 1323, 2669, 7552, 20470, 31986,
    2123, 6037, 35176, 223188, 527154, 3, 6, 11, 19, 26,
  ]).reading()

  expect reading is :measured(found) and 7.5e-3 < found.low <= 1.001e-2 <= found.high < 1.25e-2
}

// The runs of which something holds under 95 times in 100, with a seed drawn for each of 200 tries.
fn falling_short(
  payload_size: PayloadSize,
  runs: [Run],
  holds: fn(edit random.Rng, Run, Groups) -> Bool,
) -> List<Run> {
  var rng = random.new(1)
  dealt = List.filled_by(200, _ => Groups.dealt(payload_size, rng.next()))
  runs.filter(run => dealt.count(groups => holds(edit rng, run, groups)) < 190)
}

test "the bounds hold the mean 95 times in 100, in short runs and long ones" {
  set_time_limit(300s)
  ratios = each(Ratios.qam_16, :qam_256)
  runs = [1e-5, 2.7e-3, 1e-2, 0.02].flat_map(usual_rate => {
    [1, 30, 600, 2000, 1 << 50].map(packets => Run { packets, usual_rate, ratios })
  })

  missed = falling_short(1500, runs, (edit rng, run, groups) => {
    reading = run.draw(edit rng, groups).reading()
    reading.estimate() is some(found) and found.low <= run.usual_rate <= found.high
  })

  expect missed == []
}

test "so do those of a link that also loses or inverts a few packets, which is uneven" {
  set_time_limit(300s)
  runs = [
    Run { packets: 2000, lost: 1, usual_rate: 1e-2 },
    Run { packets: 2000, lost: 5, usual_rate: 1e-2 },
    Run { packets: 2000, inverted: 1, usual_rate: 1e-2 },
    Run { packets: 100_000, lost: 5, usual_rate: 1e-4 },
    Run { packets: 1 << 40, lost: 1, usual_rate: 1e-7 },
    Run { packets: 1 << 50, inverted: (1 << 50) / 80, usual_rate: 1e-2 },
  ].map(run => Run { ..run, ratios: :qam_256 })

  missed = falling_short(
    each(500, 1500),
    runs,
    (edit rng, run, groups) => run.reads_truly(edit rng, groups),
  )
  expect missed == []
}

// Odd bits were flipped twice as often as even ones, and the seed was 2027.
test "3 million packets don't give a good link a useless upper bound" {
  reading = Tally.from_list([
    1500, 3000000, 1, 3, 18638, 39327, 125103, 471430, 2902786,
    18748, 39821, 130153, 543418, 5623770, 2, 3, 4, 4, 9,
  ]).reading()

  var rng = random.new(1)
  expect is_close(reading, 1e-4)
  expect reading.compare(send(edit rng, Code(1500, 2027), 2000, 1e-2).reading()) == :better
}

// Whether it's measured, with bounds that hold the rate and are within 25% of it.
fn is_close(reading: Reading, rate: F64) -> Bool {
  reading is :measured(found) and 0.75 * rate < found.low <= rate <= found.high < 1.25 * rate
}

test "nor do 600 ticks of a meter on a still dish" {
  code = Code(1500, 12)
  var rng = random.new(1), meter = Meter(1500, 600)
  for _ in 0..600 {
    meter.tick(send_by_bit(edit rng, code, 100, Ratios.qam_16.rates(1e-3)))
  }

  expect meter.span() == 600 and is_close(meter.reading, 1e-3)
}
