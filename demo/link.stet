// Stands in for the radio link, in the demo and in the tests.

import random

// Flips each bit with the given chance, and returns how many were flipped.
pub fn add_noise(edit rng: random.Rng, edit packet: [u8], error_rate: F64) -> Int {
  require 0.0 < error_rate < 1.0

  var flips = 0, next = 0.0
  loop {
    // Drawing the gap to the next flip is much quicker than a draw for each bit.
    next += ((-rng.float()).log1p() / (-error_rate).log1p()).floor()
    bit = next.to_int(0, 8 * packet.size) else return flips
    if bit == 8 * packet.size { return flips }
    packet[bit / 8] ^= u8(1) << (bit % 8)
    flips += 1
    next += 1.0
  }
}
