// Whether a meter holds a steady link, and follows one that changes.

import eec { Code, Meter, PayloadSize }
import random
import ../simulation/runs { Run }
import ../simulation/tallies { totals_of }
import ../simulation/trials { Link, Step, turn }
import ./helpers { bounds_hold, count_tries, draw_between }

// Gives the meter ticks of 100 real packets.
fn send_ticks(edit rng: random.Rng, edit meter: Meter, ticks: Int, error_rate: F64) {
  code = Code(1500, 1)
  for _ in 0..ticks {
    meter.tick(Run.steady(100, error_rate).send(edit rng, code).tally)
  }
}

fn is_near(meter: Meter, error_rate: F64) -> Bool {
  meter.reading.estimate() is some(found) and error_rate / 1.5 <= found.rate <= 1.5 * error_rate
}

test "the meter drops the old rate within three ticks, and closes in on the new one" {
  set_time_limit(120s)
  held = count_tries(100, (edit rng) => {
    var meter = Meter(1500, 600)
    send_ticks(edit rng, edit meter, 100, 1e-3)
    if meter.span() != 100 { return false }

    send_ticks(edit rng, edit meter, 3, 1e-4)
    first = meter.reading.estimate() else return false
    if meter.span() > 3 or not bounds_hold(first, 1e-4) { return false }

    send_ticks(edit rng, edit meter, 30, 1e-4)
    meter.reading.estimate() is some(found) and bounds_hold(found, 1e-4, within: 0.15)
  })

  expect held >= 95
}

test "past the peak, the reading is worse than the best, which is from the peak" {
  set_time_limit(120s)
  held = count_tries(100, (edit rng) => {
    var meter = Meter(1500, 600)
    for error_rate in [1e-2, 1e-4, 1e-3] { send_ticks(edit rng, edit meter, 30, error_rate) }
    meter.best is some(best) and 31 <= best.tick <= 60 and meter.comparison() == :worse
  })

  expect held >= 95
}

test "a dish that stays at the peak keeps every tick there, and isn't called worse" {
  set_time_limit(480s)
  ticks_before = each(0, 30)
  held = count_tries(100, (edit rng) => {
    var meter = Meter(1500, 600)
    send_ticks(edit rng, edit meter, ticks_before, 1e-2)
    send_ticks(edit rng, edit meter, 200, 1e-4)
    meter.span() == 200 and meter.comparison() == :unclear
  })

  expect held >= 95
}

test "the estimate follows a slow turn through the peak and out again" {
  set_time_limit(120s)
  falling = List.filled_by(90, at => 1e-2 * 0.95.powi(at))
  held = count_tries(100, (edit rng) => {
    var meter = Meter(1500, 600)
    var near = 0
    for error_rate in falling + falling.reversed() {
      send_ticks(edit rng, edit meter, 1, error_rate)
      if is_near(meter, error_rate) { near += 1 }
    }

    100 * near >= 95 * 180
  })

  expect held >= 95
}

test "a tenfold step is followed within 3 ticks, and a twofold one within 10" {
  set_time_limit(120s)
  (low, high, most) =
    each((1e-5, 1e-4, 3), (0.05, 0.5, 3), (1e-5, 0.5, 3), (1e-4, 2e-4, 10), (0.05, 0.1, 10))

  (before, after) = each((low, high), (high, low))
  step = Step { before, after }
  expect count_tries(100, (edit rng) => Link {}.follows(edit rng, step, most)) >= 95
}

test "a twofold step after a long rest is followed within 10 ticks" {
  set_time_limit(300s)
  step = Step { before: 2e-4, after: 1e-4, steady_ticks: 150 }
  expect count_tries(100, (edit rng) => Link {}.follows(edit rng, step, 10)) >= 95
}

test "a tenfold step is followed within 10 ticks, among stray packets" {
  set_time_limit(120s)
  link = each(Link { lost_chance: 0.001 }, Link { inverted_chance: 0.001 })
  (before, after) = each((1e-5, 1e-4), (1e-4, 1e-5), (1e-3, 1e-2), (1e-2, 1e-3))
  step = Step { before, after }
  expect count_tries(100, (edit rng) => link.follows(edit rng, step, 10)) >= 95
}

test "with a tenth of the traffic, a step that takes several ticks to show leaves none behind" {
  set_time_limit(120s)
  (before, after) = each((1e-4, 2e-4), (2e-4, 1e-4))
  step = Step { before, after, steady_ticks: 50 }
  expect count_tries(100, (edit rng) => Link { packets: 10 }.follows(edit rng, step, 20)) >= 95
}

test "the last tick before a step leaves, even if a lost packet makes it look like the next" {
  set_time_limit(120s)
  held = count_tries(100, (edit rng) => {
    var meter = Meter(1500, 600)
    for _ in 0..4 {
      send_ticks(edit rng, edit meter, 4, 1e-5)
      unlucky = Run { packets: 100, usual_rate: 1e-5, lost: 1 }
      meter.tick(unlucky.send(edit rng, Code(1500, 1)).tally)
    }

    send_ticks(edit rng, edit meter, 10, 1e-4)
    meter.span() <= 10
  })

  expect held >= 95
}

test "the estimate stays near on every tick of a turn, even one that starts from a rest" {
  set_time_limit(300s)
  error_rates = each(
    turn(1e-4, 20, 1.05, 3e-4),
    turn(2e-4, 20, 0.95, 1e-4),
    turn(2e-4, 20, 0.98, 1e-4),
    turn(1e-2, 20, 0.95, 3e-3),
  )

  held = count_tries(100, (edit rng) => { Link {}.count_misses(edit rng, error_rates) == 0 })

  expect held >= 95
}

test "a steady link keeps all of 600 ticks, whatever its payload size, traffic and rate" {
  set_time_limit(600s)
  settled = count_tries(100, (edit rng) => {
    payload_size = PayloadSize(draw_between(edit rng, 1.0, 70_000.0).to_int_clamped(1, 70_000))
    packets = draw_between(edit rng, 1.0, 200.0).to_int_clamped(1, 200)
    error_rate = draw_between(edit rng, 1e-7, 0.5)
    Link { payload_size, packets }.settles(edit rng, error_rate)
  })

  expect settled >= 95
}

test "a link that loses or inverts a packet in 1,000 keeps all of 600 ticks" {
  set_time_limit(600s)
  (link, highest) = each(
    (Link { lost_chance: 0.001 }, 1e-5),
    (Link { lost_chance: 0.0005, inverted_chance: 0.0005 }, 1e-2),
  )

  settled = count_tries(100, (edit rng) => {
    link.settles(edit rng, draw_between(edit rng, 1e-5, highest))
  })

  expect settled >= 95
}

test "a still dish that loses a packet in 1,000 is never called worse" {
  set_time_limit(600s)
  held = count_tries(100, (edit rng) => {
    var meter = Meter(1500, 600)
    not says_worse(edit rng, edit meter, 600, 1e-5)
  })

  expect held >= 95
}

test "a link that loses a packet in 1,000 is called worse within 10 ticks of a step to 1e-3" {
  set_time_limit(120s)
  held = count_tries(100, (edit rng) => {
    var meter = Meter(1500, 600)
    not says_worse(edit rng, edit meter, 100, 1e-5) and says_worse(edit rng, edit meter, 10, 1e-3)
  })

  expect held >= 95
}

// Gives the meter ticks in which one packet in 1,000 is lost, and stops early if it says worse.
fn says_worse(edit rng: random.Rng, edit meter: Meter, ticks: Int, error_rate: F64) -> Bool {
  for _ in 0..ticks {
    meter.tick(Link { lost_chance: 0.001 }.draw(edit rng, error_rate))
    if meter.comparison() == :worse { return true }
  }

  false
}

test "a stray isn't a move even if it's the only packet of its tick" {
  stray_tick = each(0, 1, 50)
  var rng = random.new(1), meter = Meter(1500, 600)
  for at in 0..60 {
    one = Run { packets: 1, usual_rate: 1e-4, lost: Int(at == stray_tick) }
    meter.tick(one.send(edit rng, Code(1500, 1)).tally)
  }

  expect meter.span() == 60
}

// Otherwise a link that had begun to drop out would hide behind its good ticks.
test "a link at 1e-4 that starts to lose one packet in ten has moved, and is worse" {
  var rng = random.new(each(0..10)), meter = Meter(1500, 600)
  send_ticks(edit rng, edit meter, 20, 1e-4)
  failing = Run { packets: 100, usual_rate: 1e-4, lost: 10 }
  meter.tick(failing.send(edit rng, Code(1500, 1)).tally)
  expect meter.span() == 1 and meter.comparison() == :worse
}

test "totals alone are enough to hold a steady link, and to follow a step" {
  var rng = random.new(each(0..10)), meter = Meter(1500, 600)
  for _ in 0..50 { meter.tick(totals_of(Link {}.draw(edit rng, 1e-3))) }
  expect meter.span() == 50
  for _ in 0..3 { meter.tick(totals_of(Link {}.draw(edit rng, 1e-4))) }
  expect meter.span() <= 3
}
