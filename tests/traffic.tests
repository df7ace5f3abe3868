// Makes the tallies that other tests read, or give to a meter.

import eec { Code, Tally }
import random
import ../demo/link

// Sends real packets, and flips each of their bits with the given chance.
pub fn send(edit rng: random.Rng, code: Code, packets: Int, error_rate: F64) -> Tally {
  sent = code.encode(rng.bytes(code.payload_size()))
  var tally = Tally(code.payload_size())
  for _ in 0..packets {
    var packet = copy sent
    if error_rate > 0.0 { _ = link.add_noise(edit rng, edit packet, error_rate) }
    tally.add(code.inspect(packet))
  }

  tally
}

// The same, with a chance for each bit of a byte, starting with the lowest.
pub fn send_by_bit(edit rng: random.Rng, code: Code, packets: Int, rates: [F64; 8]) -> Tally {
  sent = code.encode(rng.bytes(code.payload_size()))
  var tally = Tally(code.payload_size())
  for _ in 0..packets {
    var packet = copy sent
    for place, rate in rates {
      var next = gap(edit rng, rate)
      while next.to_int(0, packet.size - 1) is some(at) {
        packet[at] ^= u8(1) << place
        next += 1.0 + gap(edit rng, rate)
      }
    }

    tally.add(code.inspect(packet))
  }

  tally
}

// Draws how many bits are spared before the next flip.
fn gap(edit rng: random.Rng, rate: F64) -> F64 {
  ((-rng.float()).log1p() / (-rate).log1p()).floor()
}

pub fn undamaged(packets: Int) -> Tally {
  var rng = random.new(1)
  send(edit rng, Code(1500, 1), packets, 0.0)
}
