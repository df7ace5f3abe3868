// What many tests share. The simulated links are in simulation/.

import eec { Estimate }
import random
import ../simulation/drawn { Groups }
import ../simulation/runs { Run }

// A payload size that's quick to encode.
pub type TestedSize = Int where 1 <= it <= 3000

// In how many of the tries something holds.
pub fn count_tries(tries: Int, holds: fn(edit random.Rng) -> Bool, seed: Int = 1) -> Int {
  var rng = random.new(seed), held = 0
  for _ in 0..tries {
    if holds(edit rng) { held += 1 }
  }

  held
}

// Whether the rate is between the bounds. `within` limits how far off they are, as a share of it.
pub fn bounds_hold(found: Estimate, rate: F64, within: F64? = none) -> Bool {
  if not (found.low <= rate <= found.high) { return false }

  share = within else return true
  (1.0 - share) * rate < found.low and found.high < (1.0 + share) * rate
}

// Whether a run is uneven if it has strays, or else measured, with bounds that hold its mean.
pub fn reads_truly(edit rng: random.Rng, run: Run, groups: Groups) -> Bool {
  reading = run.draw(edit rng, groups).reading()
  found = reading.estimate() else return false
  (reading is :uneven(_)) == (run.lost + run.inverted > 0) and bounds_hold(found, run.mean_rate())
}

// Each ratio is equally likely.
pub fn draw_between(edit rng: random.Rng, low: F64, high: F64) -> F64 {
  low * (high / low).pow(rng.float())
}

pub fn draw_up_to(edit rng: random.Rng, most: Int) -> Int {
  draw_between(edit rng, 1.0, F64(most + 1)).to_int_clamped(1, most)
}

pub fn random_bytes(size: Size, seed: u64) -> List<u8> {
  var rng = random.stream(seed, 1)
  rng.bytes(size)
}

pub fn flipped(take packet: List<u8>, bits: [u16]) -> List<u8> {
  for bit in bits { packet[Int(bit) / 8 % packet.size] ^= u8(1) << (bit % 8) }
  packet
}
