// A crew turns a dish toward the far tower. A checksum says that every packet is bad until they're
// almost there, but the reading shows each step that helps. Then they align a longer link by a live
// meter, which tells them when they've passed the peak.

import eec { Code, Meter, Reading, Tally }
import random
import ./link

const payload_size = 1500
const packets_per_step = 500
const packets_per_tick = 100
const ticks_per_step = 5

// Each link's ratio of signal to noise, with the dish on the peak.
const short_link = 16.0
const long_link = 8.0

// Both towers use the same seed.
const seed = 2027

// The link's true error rate, when the dish is this many degrees off.
fn error_rate_at(degrees: F64, peak: F64) -> F64 {
  signal_to_noise = peak * (-degrees * degrees).exp()
  signal_to_noise.sqrt().erfc() / 2.0
}

// The bar grows by three marks each time that the error rate falls tenfold.
fn bar(reading: Reading) -> Text {
  :measured(estimate) = reading else return ""
  "#".repeat((-3.0 * estimate.high.log10()).to_int_clamped(0, 20))
}

fn main() {
  code = Code(payload_size, seed)
  var rng = random.new(1)
  Console.print("{code.payload_size()}-byte payloads in {code.packet_size()}-byte packets\n")
  approach_peak(code, edit rng)
  Console.print("\nA longer link, with a live meter\n")
  overshoot_and_return(code, edit rng)
}

fn approach_peak(code: Code, edit rng: random.Rng) {
  Console.print("off by  bad packets    true rate  {"".pad_end(20)}  reading")

  for degrees in [3.0, 2.2, 1.9, 1.6, 1.4, 1.2, 1.1, 1.0, 0.9, 0.8, 0.7, 0.6, 0.0] {
    error_rate = error_rate_at(degrees, short_link)

    // Each position gets a new tally, so that the reading follows the dish.
    var tally = Tally(payload_size), bad_packets = 0
    for _ in 0..packets_per_step {
      var packet = code.encode(rng.bytes(payload_size))
      if link.add_noise(edit rng, edit packet, error_rate) > 0 { bad_packets += 1 }
      tally.add(code.inspect(packet))
    }

    reading = tally.reading()
    angle = degrees.to_fixed(1).pad_start(5)
    bad = "{100 * bad_packets / packets_per_step}%".pad_start(11)
    Console.print(
      "{angle}°  {bad}  {error_rate.to_fixed(9)}  {bar(reading).pad_end(20)}  {reading}"
    )
  }
}

// The crew can't see the angles. They turn until the meter says "worse", and then go back to where
// the dish was at its best tick.
fn overshoot_and_return(code: Code, edit rng: random.Rng) {
  Console.print("tick  off by  span  {"reading".pad_end(30)}  best  against it")
  var meter = Meter(payload_size, 600), angles = List<F64>()
  for degrees in [2.4, 1.6, 1.2, 0.8, 0.4, 0.0, -0.4, -0.8, -1.2] {
    hold_dish(code, edit rng, edit meter, degrees)
    angles.grow_to(meter.last_tick, degrees)
    if meter.comparison() == :worse and meter.best is some(best) {
      Console.print("Past the peak. Back to where the dish was at tick {best.tick}.")
      for _ in 0..2 { hold_dish(code, edit rng, edit meter, angles[best.tick - 1]) }
      return
    }
  }
}

// Leaves the dish where it is for a few ticks, and prints what the meter then says.
fn hold_dish(code: Code, edit rng: random.Rng, edit meter: Meter, degrees: F64) {
  for _ in 0..ticks_per_step {
    var tally = Tally(payload_size)
    for _ in 0..packets_per_tick {
      var packet = code.encode(rng.bytes(payload_size))
      _ = link.add_noise(edit rng, edit packet, error_rate_at(degrees, long_link))
      tally.add(code.inspect(packet))
    }

    meter.tick(tally)
  }

  tick = "{meter.last_tick}".pad_start(4)
  angle = degrees.to_fixed(1).pad_start(5)
  span = "{meter.span()}".pad_start(4)
  reading = "{meter.reading}".pad_end(30)
  best = (meter.best.map(best => "{best.tick}") else "none").pad_start(4)
  Console.print("{tick}  {angle}°  {span}  {reading}  {best}  {meter.comparison()}")
}
