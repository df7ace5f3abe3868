// Sends real packets over simulated links, and compares the readings with the truth.

import eec { Code, Estimate, Layout, PayloadSize, Reading, Tally, TallyError, WrongSize }
import random
import ../demo/link
import ../simulation/drawn { draw_count }
import ../simulation/runs { Run }
import ../simulation/damage { Sent, flip_bits, send_damaged }
import ../simulation/tallies { totals_of }
import ./helpers { TestedSize, bounds_hold, count_tries, draw_between, draw_up_to }

test "the bounds hold the true rate at least 95 times in 100" {
  set_time_limit(120s)
  (payload_size, packets) = each((1500, 1), (1500, 8), (64, 16))
  error_rate = each(1e-5, 2e-4, 1e-3, 2.6e-3, 0.016, 0.06, 0.15)
  code = Code(payload_size, 1)
  held = count_tries(200, (edit rng) => {
    reading = Run.steady(packets, error_rate).send(edit rng, code).tally.reading()
    reading is :measured(found) and bounds_hold(found, error_rate)
  })

  expect held >= 190
}

test "many packets give a steady reading, at any rate that can be measured" {
  // At 0.25, a packet of pure noise looks much like the rest, so the upper bound allows for some.
  (error_rate, packets, most) = each(
    (1e-5, 20_000, 1.15),
    (1e-4, 2000, 1.15),
    (1e-3, 300, 1.15),
    (0.02, 300, 1.15),
    (0.25, 300, 1.6),
  )

  var rng = random.new(1)
  sent = Run.steady(packets, error_rate).send(edit rng, Code(1500, 1))
  :measured(found) = sent.tally.reading() else panic("no rate")
  expect 0.85 * error_rate < found.low < error_rate < found.high < most * error_rate
  expect found.rate < 1.05 * error_rate
}

test "a steady link's bounds are within 15% of its rate 95 times in 100, however long it runs" {
  set_time_limit(300s)
  (error_rate, packets) =
    each((1e-5, 20_000), (1e-4, 2000), (1e-3, 300), (5e-3, 300), (0.02, 300), (1e-4, 100_000))

  code = Code(1500, 1)
  close = count_tries(100, (edit rng) => {
    sent = Run.steady(packets, error_rate).send(edit rng, code)
    :measured(found) = sent.tally.reading() else return false
    0.85 * error_rate < found.low < error_rate < found.high < 1.15 * error_rate
  })

  expect close >= 95
}

test "pure noise is beyond measurement" {
  var rng = random.new(each(0..10))
  expect Run.steady(20, 0.5).send(edit rng, Code(1500, 1)).tally.reading() == :beyond_measurement
}

test "even one packet of pure noise never reads as a usable link" {
  code = Code(1500, 1)
  var rng = random.new(1)
  for _ in 0..2000 {
    reading = code.inspect(rng.bytes(code.packet_size())).reading()
    expect reading is :beyond_measurement or (reading is :measured(found) and found.rate > 0.05)
  }
}

// Until there are 32 packets, a payload with one check of each size may still have too few.
fn expect_stuck_receiver_is_seen(code: Code, level: u8) {
  one = code.inspect(List.filled(code.packet_size(), level))
  var tally = Tally(code.payload_size())
  for packets in 1..=40 {
    tally.add(one)
    is_early = one.checks() == 1 and packets < 32
    expect tally.reading() == if is_early { :too_few_packets } else { :beyond_measurement }
  }
}

test "a receiver that's stuck on one level is beyond measurement" {
  level = each(u8(0), 255)
  for payload_size in 1..=600 { expect_stuck_receiver_is_seen(Code(payload_size, 1), level) }
  for payload_size in [1500, 9000, 65_539] {
    expect_stuck_receiver_is_seen(Code(payload_size, 1), level)
  }
}

test "so is one with any payload size and seed" (payload_size: TestedSize, seed: u64) {
  expect_stuck_receiver_is_seen(Code(payload_size, seed), each(u8(0), 255))
}

test "a link that fades or drops out is called uneven, and its mean rate is within the bounds" {
  (usual_rate, faded_rate, faded) =
    each((1e-6, 0.5, 500), (1e-6, 0.5, 10), (1e-4, 0.02, 200), (1e-3, 0.1, 100))
  var rng = random.new(1)
  sent = Run { packets: 1000, usual_rate, faded, faded_rate }.send(edit rng, Code(1500, 1))
  reading = sent.tally.reading()
  truth = sent.true_rate()
  expect reading is :uneven(found) and bounds_hold(found, truth)
  expect reading is :uneven(found) and truth / 3.0 < found.rate < 1.5 * truth
}

test "the bounds hold the mean rate 95 times in 100, even if a fade is too slight to show" {
  set_time_limit(120s)
  (payload_size, packets, usual_rate, faded, faded_rate, is_hidden) = each(
    (1500, 1000, 1e-3, 1, 0.5, false),
    (1500, 300, 1e-4, 1, 0.01, false),
    (1500, 40, 1e-3, 4, 0.01, false),
    (1500, 40, 0.02, 3, 0.5, false),
    (1500, 2, 1e-9, 1, 0.01, false),
    (1500, 2, 0.02, 1, 0.5, false),
    (1500, 300, 1e-3, 1, 0.005, true),
    (1500, 300, 1e-4, 1, 0.001, true),
    (1500, 40, 1e-3, 4, 0.003, true),
    (1500, 40, 0.02, 3, 0.06, true),
    (256, 100, 1e-3, 1, 0.1, true),
    (64, 300, 1e-4, 1, 0.5, true),
    (8, 100, 1e-9, 1, 0.5, true),
  )

  code = Code(payload_size, 1)
  run = Run { packets, usual_rate, faded, faded_rate }
  var rng = random.new(1), held = 0, measured = 0
  for _ in 0..60 {
    sent = run.send(edit rng, code)
    reading = sent.tally.reading()
    if reading is :measured(_) { measured += 1 }
    if reading.estimate() is some(found) and bounds_hold(found, sent.true_rate()) { held += 1 }
  }

  expect held >= 57

  // Otherwise this would only try the wide bounds of an uneven reading.
  if is_hidden { expect measured >= 30 }
}

// A bound that took a steady-looking link to be steady would miss about half of these.
test "so do the close bounds, on the deepest fades that often pass for steady" {
  (payload_size, packets, usual_rate, faded, faded_rate) = each(
    (500, 10, 2e-3, 1, 0.03),
    (1500, 10, 1e-3, 1, 8e-3),
    (1500, 10, 1e-3, 5, 8e-3),
    (1500, 10, 0.01, 1, 0.08),
    (1500, 40, 1e-3, 4, 5e-3),
    (500, 200, 5e-3, 20, 0.015),
  )

  code = Code(payload_size, 1)
  run = Run { packets, usual_rate, faded, faded_rate }
  var rng = random.new(1), held = 0, measured = 0
  for _ in 0..500 {
    sent = run.send(edit rng, code)
    :measured(found) = sent.tally.reading() else continue
    measured += 1
    if bounds_hold(found, sent.true_rate()) { held += 1 }
  }

  expect measured >= 150 and 100 * held >= 95 * measured
}

// Each packet has a burst of pure noise, at a drawn place.
fn send_bursts(edit rng: random.Rng, packets: Int, burst_size: Size) -> Sent {
  send_damaged(edit rng, Code(1500, 1), [0; 1500], packets, (edit noise, edit packet) => {
    start = noise.below(packet.size - burst_size + 1)
    link.add_noise(edit noise, edit packet[start..start + burst_size], 0.5)
  })
}

// Short bursts often fall below the lower bound, so the link looks worse than it is. Long ones
// seldom reach the trailer, so the smallest groups see only half of their share of the flips.
//
// A lone packet with a 500-byte burst is beyond measurement about once in 60, though not in these
// draws. So a change to the draws can fail this with no fault in the package.
test "bursts that are too few to show stay under the upper bound, or if long, under twice that" {
  (packets, burst_size, most) = each((50, 2, 1.0), (300, 2, 1.0), (5, 150, 2.0), (1, 500, 2.0))
  var rng = random.new(1)
  for _ in 0..40 {
    sent = send_bursts(edit rng, packets, burst_size)
    expect sent.tally.reading().estimate() is some(found) and sent.true_rate() <= most * found.high
  }
}

// A burst's flips land in different groups, and so cancel less often than independent ones would.
test "short bursts are called uneven, and their mean rate is within the bounds" {
  var rng = random.new(each(0..5))
  sent = send_bursts(edit rng, 2000, 2)
  reading = sent.tally.reading()
  truth = sent.true_rate()
  expect reading is :uneven(found) and bounds_hold(found, truth)
  expect reading is :uneven(found) and 0.9 * truth < found.rate < 2.0 * truth
}

test "a fault in one bit of every byte is measured" {
  var rng = random.new(1)
  sent = send_damaged(edit rng, Code(1500, 1), [0; 1500], 200, (edit noise, edit packet) => {
    flip_bits(edit noise, edit packet, [0.008, 0.0, 0.0, 0.0, 0.0, 0.0, 0.0, 0.0])
  })

  reading = sent.tally.reading()
  expect reading is :measured(found) and (found.rate / sent.true_rate() - 1.0).abs() < 0.1
}

// Groups with an even number of bits pass every check here.
test "a link that inverts every bit doesn't read as clean" {
  packets = each(1, 100)
  var rng = random.new(1)
  sent = Run { packets, usual_rate: 0.0, inverted: packets }.send(edit rng, Code(1500, 1))
  reading = sent.tally.reading()
  expect reading is :uneven(found) and found.rate > 0.05 and found.high == 1.0
}

test "a link that inverts some of its packets is uneven, and its mean rate is within the bounds" {
  var rng = random.new(1)
  run = Run { packets: 1000, usual_rate: 0.0, inverted: each(100, 500, 10) }
  expect shows_strays(edit rng, run, Code(1500, 1))
}

// These seeds deal none of the damaged bits into the smallest groups.
test "so is a link that garbles the start of every packet" {
  (payload_size, seed, garbled) = each((1500, 80, 60), (20, 62, 4))
  var rng = random.new(1)
  code = Code(payload_size, u64(seed))
  payload = List.filled(payload_size, u8(0))
  sent = send_damaged(edit rng, code, payload, 1000, (edit noise, edit packet) => {
    link.add_noise(edit noise, edit packet[..garbled], 0.5)
  })

  expect sent.tally.reading() is :uneven(found) and bounds_hold(found, sent.true_rate())
}

// Returns the uneven estimates of 300 drawn links, each with its link's true rate. `send_faulty` is
// given the packets that the fault hits, as a run with just the link's usual noise.
fn read_drawn_links(
  send_faulty: fn(edit random.Rng, Code, Run) -> Sent fails WrongSize | TallyError,
) -> List<(Estimate, F64)> {
  var rng = random.new(1), links = List<(Estimate, F64)>()
  for _ in 0..300 {
    code = Code(draw_up_to(edit rng, 3000), rng.next())
    usual_rate = draw_between(edit rng, 1e-7, 1e-2)
    faulty = Int(300).ceil_div(draw_up_to(edit rng, 30))
    var sent = Run.steady(300 - faulty, usual_rate).send(edit rng, code)
    sent.add(send_faulty(edit rng, code, Run.steady(faulty, usual_rate)))
    if sent.tally.reading() is :uneven(found) { links.push((found, sent.true_rate())) }
  }

  links
}

fn send_faded(edit rng: random.Rng, code: Code, run: Run) -> Sent {
  added = draw_between(edit rng, 0.01, 0.5)
  faded_rate = added + run.usual_rate * (1.0 - 2.0 * added)
  Run { ..run, faded: run.packets, faded_rate }.send(edit rng, code)
}

fn send_inverted(edit rng: random.Rng, code: Code, run: Run) -> Sent {
  Run { ..run, inverted: run.packets }.send(edit rng, code)
}

fn send_garbled_span(edit rng: random.Rng, code: Code, run: Run) -> Sent {
  size = draw_up_to(edit rng, code.packet_size())
  start = rng.below(code.packet_size() - size + 1)
  payload = List.filled(code.payload_size(), u8(0))
  send_damaged(edit rng, code, payload, run.packets, (edit noise, edit packet) => {
    flip_bits(edit noise, edit packet[..start], [run.usual_rate; 8])
      + link.add_noise(edit noise, edit packet[start..start + size], 0.5)
      + flip_bits(edit noise, edit packet[start + size..], [run.usual_rate; 8])
  })
}

fn expect_bounds_hold(links: [(Estimate, F64)]) {
  held = links.count(((found, truth)) => bounds_hold(found, truth))
  expect links.size >= 100
  expect F64(held) / F64(links.size) >= 0.95
}

test "an uneven reading's bounds hold the mean of a drawn fade 95 times in 100" {
  expect_bounds_hold(read_drawn_links(send_faded))
}

test "an uneven reading's bounds hold the mean of drawn inversions 95 times in 100" {
  expect_bounds_hold(read_drawn_links(send_inverted))
}

test "an uneven reading's bounds hold the mean of a drawn garbled span 95 times in 100" {
  expect_bounds_hold(read_drawn_links(send_garbled_span))
}

// Otherwise an upper bound of 1 would pass. A small payload has few checks, and so a looser bound.
test "and a fade's upper bound is usually under four times its mean rate" {
  links = read_drawn_links(send_faded)
  close = links.count(((found, truth)) => found.high < 4.0 * truth)
  expect F64(close) / F64(links.size) >= 0.85
}

// Whether the run reads as uneven, with bounds that hold the share that was really flipped.
fn shows_strays(edit rng: random.Rng, run: Run, code: Code) -> Bool {
  sent = run.send(edit rng, code)
  sent.tally.reading() is :uneven(found) and bounds_hold(found, sent.true_rate())
}

test "a few inverted or lost packets in 1,000 are uneven, and the bounds hold the mean rate" {
  (payload_size, run) = each(
    (1500, Run { packets: 1000, usual_rate: 1e-2, inverted: 10 }),
    (500, Run { packets: 1000, usual_rate: 1e-2, inverted: 10 }),
    (1500, Run { packets: 1000, usual_rate: 1e-3, inverted: 1 }),
    (1500, Run { packets: 1000, usual_rate: 1e-3, lost: 1 }),
  )

  code = Code(payload_size, 1)
  shown = count_tries(100, (edit rng) => shows_strays(edit rng, run, code))
  expect shown >= 95
}

test "so is any link with from one to half of its packets inverted, lost, or some of each" {
  set_time_limit(120s)
  inverted_share = each(1.0, 0.0, 0.5, 0.1)
  shown = count_tries(300, (edit rng) => {
    code = Code(499 + draw_up_to(edit rng, 9000), rng.next())
    packets = 9 + draw_up_to(edit rng, 1000)
    usual_rate = draw_between(edit rng, 1e-6, 1e-2)
    strays = draw_up_to(edit rng, packets / 2)
    inverted = draw_count(edit rng, strays, inverted_share)
    shows_strays(edit rng, Run { packets, usual_rate, lost: strays - inverted, inverted }, code)
  })

  expect shown >= 285
}

// Drawn links could meet the rule on the whole, and still miss it where it's hardest.
test "that holds 95 times in 100 at each of the limits" {
  set_time_limit(120s)
  code = Code(each(500, 512, 1500), 1)
  usual_rate = each(1e-9, 1e-2)
  (packets, inverted, lost) = each(
    (10, 1, 0),
    (10, 0, 1),
    (10, 5, 0),
    (10, 0, 5),
    (10, 1, 4),
    (20, 1, 9),
    (200, 1, 0),
    (200, 0, 1),
  )

  run = Run { packets, usual_rate, lost, inverted }
  expect count_tries(200, (edit rng) => shows_strays(edit rng, run, code)) >= 190
}

test "an inverted packet shows in whichever batch it's sent, however the batches are added" {
  code = Code(1500, 1)
  inverted_batch = each(0..3)
  var rng = random.new(1), whole = Tally(1500), lists = List<List<Int>>()
  for index, packets in [1, 299, 700] {
    var batch = Tally(1500)
    for at in 0..packets {
      inverted = Int(index == inverted_batch and at == 0)
      one = Run { packets: 1, usual_rate: 1e-3, inverted }.send(edit rng, code).tally
      batch.add(one)
      whole.add(one)
    }

    lists.push(batch.to_list())
  }

  var sum = Tally(1500)
  for index in each([0, 1, 2], [0, 2, 1], [1, 0, 2], [1, 2, 0], [2, 0, 1], [2, 1, 0]) {
    sum.add(Tally.from_list(lists[index]))
  }

  expect sum == whole and sum.reading() == whole.reading() and sum.reading() is :uneven(_)
}

// Otherwise an upper bound of 1 would pass the tests above.
test "a few inverted packets raise the upper bound to under three times the mean rate" {
  (usual_rate, inverted, truth) = each((1e-2, 10, 1.98e-2), (1e-3, 1, 2e-3))
  var rng = random.new(each(0..5))
  tally = Run { packets: 1000, usual_rate, inverted }.send(edit rng, Code(1500, 1)).tally
  expect tally.reading() is :uneven(found) and truth < found.high < 3.0 * truth
}

test "and lost packets are seldom taken for inverted ones" {
  kept = count_tries(100, (edit rng) => {
    tally = Run { packets: 1000, usual_rate: 1e-6, lost: 500 }.send(edit rng, Code(500, 1)).tally
    tally.reading() == totals_of(tally).reading()
  })

  expect kept >= 95
}

test "a tally with any packets that are known only by their totals is read by its totals" {
  counts = [64, 128, 411, 1495, 7432]
  var mixed = Tally.from_counts(1500, 999, counts)
  mixed.add(Code(1500, 1).inspect(Code(1500, 1).encode([0; 1500])))
  for tally in [Tally.from_counts(1500, 1000, counts), mixed, Tally.from_list(mixed.to_list())] {
    expect "{tally.reading()}" == "1.00e-3 (9.70e-4 to 1.55e-3)"
  }
}
