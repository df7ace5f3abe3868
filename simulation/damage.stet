// Sends real packets, and damages them on the way. Each kind of damage returns its number of flips.

import eec { Code, Tally }
import random
import ../demo/link
import ./runs { ByBit }

// The tally of some packets, and how many of their bits were really flipped.
pub data Sent { tally: Tally, flips: Int }

pub fn Sent.true_rate(self) -> F64 {
  F64(@flips) / F64(8 * @tally.packets * @tally.layout.packet_size())
}

pub fn Sent.add(edit self, other: Sent) {
  @tally.add(other.tally)
  @flips += other.flips
}

pub fn send_damaged(
  edit rng: random.Rng,
  code: Code,
  payload: [u8],
  packets: Int,
  damage: fn(edit random.Rng, edit [u8]) -> Int,
) -> Sent {
  var sent = Sent { tally: Tally(code.payload_size()), flips: 0 }
  intact = code.encode(payload)
  for _ in 0..packets {
    var packet = copy intact
    sent.flips += damage(edit rng, edit packet)
    sent.tally.add(code.inspect(packet))
  }

  sent
}

// Flips each bit independently, at the rate for its place in a byte.
pub fn flip_bits(edit rng: random.Rng, edit bytes: [u8], rates: ByBit) -> Int {
  rate = rates[0]
  if rates != [rate; 8] { return flip_by_place(edit rng, edit bytes, rates) }
  if rate == 0.5 { return garble(edit rng, edit bytes) }

  // Where most bits are flipped, it's quicker to draw those that aren't.
  rarer = min(rate, 1.0 - rate)
  drawn = if rarer > 0.0 { link.add_noise(edit rng, edit bytes, rarer) } else { 0 }
  if rate < 0.5 { drawn } else { invert(edit bytes) - drawn }
}

// Turns the bytes into pure noise.
fn garble(edit rng: random.Rng, edit bytes: [u8]) -> Int {
  var flips = 0
  for at, mask in rng.bytes(bytes.size) {
    bytes[at] ^= mask
    flips += mask.count_ones()
  }

  flips
}

fn invert(edit bytes: [u8]) -> Int {
  for edit byte in bytes { byte = ~byte }
  8 * bytes.size
}

fn flip_by_place(edit rng: random.Rng, edit bytes: [u8], rates: ByBit) -> Int {
  var flips = 0
  for place, rate in rates {
    if rate == 0.0 { continue }

    var next = gap(edit rng, rate)
    while next.to_int(0, bytes.size - 1) is some(at) {
      bytes[at] ^= u8(1) << place
      flips += 1
      next += 1.0 + gap(edit rng, rate)
    }
  }

  flips
}

// Draws how many bits are spared before the next flip.
fn gap(edit rng: random.Rng, rate: F64) -> F64 {
  ((-rng.float()).log1p() / (-rate).log1p()).floor()
}
