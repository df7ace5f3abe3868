// The meter's exact rules.

import eec { Best, Code, Comparison, Meter, Tally, TickError }
import random
import ../simulation/runs { Run }
import ../simulation/tallies { lost_packet, steady_tally, sum_of, totals_of, undamaged }
import ./helpers { count_tries }

test "a new meter has a span of 0 and an empty tally" {
  meter = Meter(1500, each(1, 600, 10_000))
  expect meter.span() == 0 and meter.last_tick == 0
  expect meter.tally == Tally(1500) and meter.reading == :too_few_packets
  expect meter.best is none and meter.comparison() == :unclear
}

test "a lost packet makes the reading uneven until its tick is too old, and then leaves no trace" {
  set_time_limit(120s)
  code = Code(1500, 1)
  held = count_tries(100, (edit rng) => {
    ticks = List.filled_by(100, at => {
      Run { packets: 100, usual_rate: 1e-4, lost: Int(at == 29) }.send(edit rng, code).tally
    })

    var meter = Meter(1500, 50)
    for tick in ticks[..79] { meter.tick(tick) }
    was_uneven = meter.span() == 50 and meter.reading is :uneven(_)
    expect meter.tally == sum_of(ticks[79 - meter.span()..79])

    meter.tick(ticks[79])
    expect meter.tally == sum_of(ticks[80 - meter.span()..80])
    was_uneven and meter.span() == 50 and meter.reading is :measured(_)
  })

  expect held >= 95
}

test "after three empty ticks there are too few packets, and the next tick starts afresh" {
  var meter = Meter(1500, 600)
  for _ in 0..20 { meter.tick(undamaged(100)) }
  for _ in 0..each(3, 4, 50) { meter.tick(Tally(1500)) }
  expect meter.reading == :too_few_packets and meter.span() == 3
  expect meter.best == Best { tick: 20, reading: undamaged(2000).reading() }
  expect meter.comparison() == :unclear
  meter.tick(undamaged(100))
  expect meter.tally == undamaged(100)
}

test "the best outlasts the memory, and the earliest wins a tie" {
  var meter = Meter(1500, 2)
  for _ in 0..5 { meter.tick(undamaged(100)) }
  for _ in 0..5 {
    meter.tick(Tally.from_counts(1500, 1000, [64, 128, 411, 1495, 7432]))
  }

  expect meter.best == Best { tick: 2, reading: undamaged(200).reading() }
  expect meter.comparison() == :worse
}

test "a lost packet isn't worse than the best until the best's tick has left the span" {
  (memory, best_tick, span, comparison) =
    each((600, 5, 6, Comparison.unclear), (3, 3, 3, Comparison.worse))
  var meter = Meter(1500, memory), unlucky = undamaged(99)
  unlucky.add(lost_packet())
  for _ in 0..5 { meter.tick(undamaged(100)) }
  meter.tick(unlucky)

  best = meter.best else panic("no best")
  expect best.tick == best_tick and meter.span() == span
  expect meter.reading.compare(best.reading) == :worse
  expect meter.comparison() == comparison
}

test "a tick of one lost packet isn't a move, but two such ticks are" {
  var meter = Meter(1500, 600)
  for _ in 0..5 { meter.tick(undamaged(100)) }
  meter.tick(lost_packet())
  expect "{meter.reading}" == "uneven, roughly 3.33e-4 (1.31e-5 to 1.78e-3)"
  expect meter.span() == 6 and meter.best?.tick == 5 and meter.comparison() == :unclear

  meter.tick(lost_packet())
  expect meter.reading == :beyond_measurement
  expect meter.span() == 1 and meter.best?.tick == 5 and meter.comparison() == :worse
}

test "a link that comes back noisier after a silence is worse than its best" {
  var meter = Meter(1500, 600)
  for _ in 0..5 { meter.tick(undamaged(100)) }
  for _ in 0..3 { meter.tick(Tally(1500)) }
  meter.tick(steady_tally())
  expect meter.reading == steady_tally().reading()
  expect meter.span() == 4 and meter.best?.tick == 5 and meter.comparison() == :worse
}

test "an uneven reading can be the best" {
  var meter = Meter(1500, 1)
  meter.tick(Tally.from_counts(1500, 100, [320, 400, 500, 700, 1300]))
  expect meter.best is some(best) and best.tick == 1 and best.reading is :uneven(_)
}

test "a link that's always beyond measurement has no best" {
  var meter = Meter(1500, 600)
  for _ in 0..5 { meter.tick(Tally.from_counts(1500, 1000, [16_000; 5])) }
  expect meter.reading == :beyond_measurement
  expect meter.best is none and meter.comparison() == :unclear
}

test "gaps of under three empty ticks drop nothing from the span" {
  var meter = Meter(1500, 600)
  for at in 0..30 {
    meter.tick(undamaged(if at % 3 == 0 { 100 } else { 0 }))
  }

  expect meter.span() == 30 and meter.tally == undamaged(1000)
}

test "a tick that's known only by its totals leaves no trace, and nor does one that's refused" {
  var meter = Meter(1500, 2)
  meter.tick(totals_of(undamaged(100)))
  meter.tick(undamaged(100))
  expect meter.tally == Tally.from_counts(1500, 200, [0; 5]) and not meter.tally.has_spread
  meter.tick(undamaged(100))
  expect meter.tally == undamaged(200)

  before = copy meter
  expect meter.tick(Tally(64)) fails :different_payload_size
  expect meter.tick(Tally.from_counts(1500, (1 << 36) + 1, [0; 5])) fails :too_many_packets
  expect meter == before
  meter.tick(undamaged(100))
  expect meter.last_tick == 4
}

test "a meter's refusals print as sentences" {
  expect "{TickError.different_payload_size}"
    == "the tick and the meter are for payloads of different sizes"
  expect "{TickError.too_many_packets}" == "a tick holds at most 2^36 packets"
}

test "the longest memory holds the largest ticks" {
  set_time_limit(120s)
  largest = Tally.from_counts(1500, 1 << 36, [16 << 36; 5])
  var meter = Meter(1500, 10_000)
  for _ in 0..10_001 { meter.tick(largest) }
  expect meter.span() == 10_000 and meter.tally.packets == 10_000 << 36
}

type Quality = clean | fair | poor | noise
type Traffic = silence | whole(u8, Quality) | totals(u8, Quality)
type Schedule = List<Traffic> where it.size <= 40
type ShortMemory = Int where 1 <= it <= 12

table rate_of(quality: Quality) -> F64 {
  :clean => 0.0
  :fair  => 1e-4
  :poor  => 1e-2
  :noise => 0.5
}

fn tally_of(edit rng: random.Rng, traffic: Traffic) -> Tally {
  match traffic {
    :silence => Tally(1500)
    :whole(packets, quality) => {
      Run.steady(packets % 16, rate_of(quality)).send(edit rng, Code(1500, 1)).tally
    }
    :totals(packets, quality) => totals_of(tally_of(edit rng, :whole(packets, quality)))
  }
}

test "a meter agrees with a plain list of all its ticks" (memory: ShortMemory, schedule: Schedule) {
  var rng = random.new(1), meter = Meter(1500, memory), ticks = List<Tally>()
  var estimates = List<(F64, Best)>()
  for traffic in schedule {
    span_before = meter.span()
    ticks.push(tally_of(edit rng, traffic))
    meter.tick(ticks[ticks.size - 1])
    expect meter.last_tick == ticks.size and 1 <= meter.span() <= min(memory, span_before + 1)
    expect meter.tally == sum_of(ticks.last_items(meter.span()))
    expect meter.reading == meter.tally.reading()
    for start in ticks.size - meter.span() + 1..ticks.size - 2 {
      expect ticks[start..start + 3].any(tick => tick.packets > 0)
    }

    if meter.reading is :measured(found) | :uneven(found) {
      estimates.push((found.high, Best { tick: ticks.size, reading: meter.reading }))
    }

    expect meter.best == estimates.min_by(((high, best)) => (high, best.tick))?.1

    in_span = List.filled_by(meter.span(), age => ticks.size - age)
    if meter.best is some(best) and not in_span.has(best.tick) {
      expect meter.comparison() == meter.reading.compare(best.reading)
    } else {
      expect meter.comparison() == :unclear
    }

    // Otherwise the crew would be sent back to a worse position than they have.
    expect meter.comparison() != :better
  }
}
