// Real packets that each have a span of pure noise.

import eec { Code }
import random
import ../demo/link
import ../simulation/damage { Sent, send_damaged }
import ./helpers { bounds_hold }

// Each packet has a burst of pure noise, at a drawn place.
fn send_bursts(edit rng: random.Rng, packets: Int, burst_size: Size) -> Sent {
  send_damaged(edit rng, Code(1500, 1), [0; 1500], packets, (edit noise, edit packet) => {
    start = noise.below(packet.size - burst_size + 1)
    link.add_noise(edit noise, edit packet[start..start + burst_size], 0.5)
  })
}

// Short bursts often fall below the lower bound, so the link looks worse than it is. Long ones
// seldom reach the trailer, so the smallest groups see only half of their share of the flips.
//
// A lone packet with a 500-byte burst is beyond measurement about once in 60, though not in these
// draws. So a change to the draws can fail this with no fault in the package.
test "bursts that are too few to show stay under the upper bound, or if long, under twice that" {
  (packets, burst_size, most) = each((50, 2, 1.0), (300, 2, 1.0), (5, 150, 2.0), (1, 500, 2.0))
  var rng = random.new(1)
  for _ in 0..40 {
    sent = send_bursts(edit rng, packets, burst_size)
    expect sent.tally.reading().estimate() is some(found) and sent.true_rate() <= most * found.high
  }
}

// A burst's flips land in different groups, and so cancel less often than independent ones would.
test "short bursts are called uneven, and their mean rate is within the bounds" {
  var rng = random.new(each(0..5))
  sent = send_bursts(edit rng, 2000, 2)
  reading = sent.tally.reading()
  truth = sent.true_rate()
  expect reading is :uneven(found) and bounds_hold(found, truth)
  expect reading is :uneven(found) and 0.9 * truth < found.rate < 2.0 * truth
}

// These seeds deal none of the damaged bits into the smallest groups.
test "a link that garbles the start of every packet is uneven, and its mean is within the bounds" {
  (payload_size, seed, garbled) = each((1500, 80, 60), (20, 62, 4))
  var rng = random.new(1)
  code = Code(payload_size, u64(seed))
  payload = List.filled(payload_size, u8(0))
  sent = send_damaged(edit rng, code, payload, 1000, (edit noise, edit packet) => {
    link.add_noise(edit noise, edit packet[..garbled], 0.5)
  })

  expect sent.tally.reading() is :uneven(found) and bounds_hold(found, sent.true_rate())
}
