// Makes the ticks that the meter's tests give it.

import eec { Code, Tally }
import random
import ../demo/link

// Sends real packets, and flips each of their bits with the given chance.
pub fn send(edit rng: random.Rng, code: Code, packets: Int, error_rate: F64) -> Tally {
  sent = code.encode(rng.bytes(code.payload_size()))
  var tally = Tally(code.payload_size())
  for _ in 0..packets {
    var packet = copy sent
    if error_rate > 0.0 { _ = link.add_noise(edit rng, edit packet, error_rate) }
    tally.add(code.inspect(packet))
  }

  tally
}

pub fn undamaged(packets: Int) -> Tally {
  var rng = random.new(1)
  send(edit rng, Code(1500, 1), packets, 0.0)
}

pub fn totals_of(tally: Tally) -> Tally {
  Tally.from_counts(tally.layout.payload_size, tally.packets, tally.counts())
}

pub fn sum_of(ticks: [Tally]) -> Tally {
  var total = Tally(1500)
  for tick in ticks { total.add(tick) }
  total
}
