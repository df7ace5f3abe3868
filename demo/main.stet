// A crew turns a dish toward the far tower. A checksum says that every packet is bad until they're
// almost there, but the reading shows each step that helps.

import eec { Code, Reading, Tally }
import random
import ./link

const payload_size = 1500
const packets_per_step = 500

// Both towers use the same seed.
const seed = 2027

// The link's true error rate, when the dish is this many degrees off.
fn error_rate_at(degrees: F64) -> F64 {
  signal_to_noise = 16.0 * (-degrees * degrees).exp()
  signal_to_noise.sqrt().erfc() / 2.0
}

// The bar grows by three marks each time that the error rate falls tenfold.
fn bar(reading: Reading) -> Text {
  :measured(estimate) = reading else return ""
  "#".repeat((-3.0 * estimate.high.log10()).to_int_clamped(0, 20))
}

fn main() {
  code = Code(payload_size, seed)
  var rng = random.new(1)
  Console.print("{code.payload_size()}-byte payloads in {code.packet_size()}-byte packets\n")
  Console.print("off by  bad packets    true rate  {"".pad_end(20)}  reading")

  for degrees in [3.0, 2.2, 1.9, 1.6, 1.4, 1.2, 1.1, 1.0, 0.9, 0.8, 0.7, 0.6, 0.0] {
    error_rate = error_rate_at(degrees)

    // Each position gets a new tally, so that the reading follows the dish.
    var tally = Tally(payload_size), bad_packets = 0
    for _ in 0..packets_per_step {
      var packet = code.encode(rng.bytes(payload_size))
      if link.add_noise(edit rng, edit packet, error_rate) > 0 { bad_packets += 1 }
      tally.add(code.inspect(packet))
    }

    reading = tally.reading()
    angle = degrees.to_fixed(1).pad_start(5)
    bad = "{100 * bad_packets / packets_per_step}%".pad_start(11)
    Console.print(
      "{angle}°  {bad}  {error_rate.to_fixed(9)}  {bar(reading).pad_end(20)}  {reading}"
    )
  }
}
