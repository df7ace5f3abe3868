// Describes what a link does to a run of packets. A test can send those, or just draw their tally.

import eec { Code, Tally }
import random
import ./damage { Sent, flip_bits, send_damaged }
import ./drawn { Groups }
import ./tallies { sum_of }

// A number for each bit of a byte, starting with the lowest.
pub type ByBit = [F64; 8]

// How often a link flips each bit of a byte, against the others.
pub table Ratios | ratios: ByBit {
  alike          | [1.0, 1.0, 1.0, 1.0, 1.0, 1.0, 1.0, 1.0]
  qam_16         | [1.0, 2.0, 1.0, 2.0, 1.0, 2.0, 1.0, 2.0]
  qam_256        | [1.0, 2.0, 4.0, 8.0, 1.0, 2.0, 4.0, 8.0]
}

pub fn Ratios.rates(self, mean_rate: F64) -> ByBit {
  var rates = copy @ratios
  for edit rate in rates { rate = mean_rate * rate * 8.0 / @ratios.sum() }
  rates
}

// Of the `packets`, some may be faded to another rate, lost to pure noise, or inverted on top of
// the usual noise.
pub data Run {
  packets: Int,
  usual_rate: F64,
  ratios: Ratios = :alike,
  faded: Int = 0,
  faded_rate: F64 = 0.0,
  lost: Int = 0,
  inverted: Int = 0,
}

pub fn Run.steady(packets: Int, rate: F64) -> Run { Run { packets, usual_rate: rate } }

// Packets whose bits are all flipped independently, at the same rates.
data Part { packets: Int, rates: ByBit }

fn Run.parts(self) -> List<Part> {
  usual_rates = @ratios.rates(@usual_rate)
  var inverted_rates = copy usual_rates
  for edit rate in inverted_rates { rate = 1.0 - rate }
  [
    Part { packets: @packets - @faded - @lost - @inverted, rates: usual_rates },
    Part { packets: @faded, rates: @ratios.rates(@faded_rate) },
    Part { packets: @lost, rates: [0.5; 8] },
    Part { packets: @inverted, rates: inverted_rates },
  ]
}

pub fn Run.mean_rate(self) -> F64 {
  @parts().sum(part => F64(part.packets) * part.rates.sum()) / F64(8 * @packets)
}

pub fn Run.send(self, edit rng: random.Rng, code: Code) -> Sent {
  payload = rng.bytes(code.payload_size())
  var total = Sent { tally: Tally(code.payload_size()), flips: 0 }
  for part in @parts() {
    total.add(send_damaged(edit rng, code, payload, part.packets, (edit noise, edit packet) => {
      flip_bits(edit noise, edit packet, part.rates)
    }))
  }

  total
}

// Draws the run's tally, with no packets behind it.
pub fn Run.draw(self, edit rng: random.Rng, groups: Groups) -> Tally {
  sum_of(@parts().map(part => groups.draw(edit rng, part.packets, part.rates)))
}
