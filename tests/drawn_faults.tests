// Real packets on uneven links, whose payload sizes, seeds, rates and faults are all drawn.

import eec { Code, Estimate, TallyError, WrongSize }
import random
import ../demo/link
import ../simulation/damage { Sent, flip_bits, send_damaged }
import ../simulation/runs { Run }
import ./helpers { bounds_hold, draw_between, draw_up_to }

// Returns the uneven estimates of 300 drawn links, each with its link's true rate. `send_faulty` is
// given the packets that the fault hits, as a run with just the link's usual noise.
fn read_drawn_links(
  send_faulty: fn(edit random.Rng, Code, Run) -> Sent fails WrongSize | TallyError,
) -> List<(Estimate, F64)> {
  var rng = random.new(1), links = List<(Estimate, F64)>()
  for _ in 0..300 {
    code = Code(draw_up_to(edit rng, 3000), rng.next())
    usual_rate = draw_between(edit rng, 1e-7, 1e-2)
    faulty = Int(300).ceil_div(draw_up_to(edit rng, 30))
    var sent = Run.steady(300 - faulty, usual_rate).send(edit rng, code)
    sent.add(send_faulty(edit rng, code, Run.steady(faulty, usual_rate)))
    if sent.tally.reading() is :uneven(found) { links.push((found, sent.true_rate())) }
  }

  links
}

fn send_faded(edit rng: random.Rng, code: Code, run: Run) -> Sent {
  added = draw_between(edit rng, 0.01, 0.5)
  faded_rate = added + run.usual_rate * (1.0 - 2.0 * added)
  Run { ..run, faded: run.packets, faded_rate }.send(edit rng, code)
}

fn send_inverted(edit rng: random.Rng, code: Code, run: Run) -> Sent {
  Run { ..run, inverted: run.packets }.send(edit rng, code)
}

fn send_garbled_span(edit rng: random.Rng, code: Code, run: Run) -> Sent {
  size = draw_up_to(edit rng, code.packet_size())
  start = rng.below(code.packet_size() - size + 1)
  payload = List.filled(code.payload_size(), u8(0))
  send_damaged(edit rng, code, payload, run.packets, (edit noise, edit packet) => {
    flip_bits(edit noise, edit packet[..start], [run.usual_rate; 8])
      + link.add_noise(edit noise, edit packet[start..start + size], 0.5)
      + flip_bits(edit noise, edit packet[start + size..], [run.usual_rate; 8])
  })
}

fn expect_bounds_hold(links: [(Estimate, F64)]) {
  held = links.count(((found, truth)) => bounds_hold(found, truth))
  expect links.size >= 100
  expect F64(held) / F64(links.size) >= 0.95
}

test "an uneven reading's bounds hold the mean of a drawn fade 95 times in 100" {
  expect_bounds_hold(read_drawn_links(send_faded))
}

test "an uneven reading's bounds hold the mean of drawn inversions 95 times in 100" {
  expect_bounds_hold(read_drawn_links(send_inverted))
}

test "an uneven reading's bounds hold the mean of a drawn garbled span 95 times in 100" {
  expect_bounds_hold(read_drawn_links(send_garbled_span))
}

// Otherwise an upper bound of 1 would pass. A small payload has few checks, and so a looser bound.
test "a drawn fade's upper bound is usually under four times its mean rate" {
  links = read_drawn_links(send_faded)
  close = links.count(((found, truth)) => found.high < 4.0 * truth)
  expect F64(close) / F64(links.size) >= 0.85
}
