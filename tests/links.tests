// Sends real packets over simulated links, and compares the readings with the truth.

import eec { Code, Estimate, Layout, PayloadSize, Reading, Tally }
import random
import ../demo/link
import ./helpers { TestedSize, bounds_hold, count_tries, draw_between, draw_up_to }

fn read_noisy_link(code: Code, packets: Int, error_rate: F64, seed: Int) -> Reading {
  var rng = random.new(seed), tally = Tally(code.payload_size())
  sent = code.encode(rng.bytes(code.payload_size()))
  for _ in 0..packets {
    var packet = copy sent
    _ = link.add_noise(edit rng, edit packet, error_rate)
    tally.add(code.inspect(packet))
  }

  tally.reading()
}

test "the bounds hold the true rate at least 95 times in 100" {
  set_time_limit(120s)
  (payload_size, packets) = each((1500, 1), (1500, 8), (64, 16))
  error_rate = each(1e-5, 2e-4, 1e-3, 2.6e-3, 0.016, 0.06, 0.15)
  code = Code(payload_size, 1)
  var held = 0
  for seed in 0..200 {
    reading = read_noisy_link(code, packets, error_rate, seed)
    if reading is :measured(found) and bounds_hold(found, error_rate) { held += 1 }
  }

  expect held >= 190
}

test "many packets give a steady reading, at any rate that can be measured" {
  // At 0.25, a packet of pure noise looks much like the rest, so the upper bound allows for some.
  (error_rate, packets, most) = each(
    (1e-5, 20_000, 1.15),
    (1e-4, 2000, 1.15),
    (1e-3, 300, 1.15),
    (0.02, 300, 1.15),
    (0.25, 300, 1.6),
  )

  :measured(found) = read_noisy_link(Code(1500, 1), packets, error_rate, 1) else panic("no rate")
  expect 0.85 * error_rate < found.low < error_rate < found.high < most * error_rate
  expect found.rate < 1.05 * error_rate
}

test "a steady link's bounds are within 15% of its rate 95 times in 100, however long it runs" {
  set_time_limit(300s)
  (error_rate, packets) =
    each((1e-5, 20_000), (1e-4, 2000), (1e-3, 300), (5e-3, 300), (0.02, 300), (1e-4, 100_000))

  code = Code(1500, 1)
  var close = 0
  for seed in 0..100 {
    :measured(found) = read_noisy_link(code, packets, error_rate, seed) else continue
    if 0.85 * error_rate < found.low < error_rate < found.high < 1.15 * error_rate { close += 1 }
  }

  expect close >= 95
}

test "pure noise is beyond measurement" {
  expect read_noisy_link(Code(1500, 1), 20, 0.5, each(0..10)) == :beyond_measurement
}

test "even one packet of pure noise never reads as a usable link" {
  code = Code(1500, 1)
  var rng = random.new(1)
  for _ in 0..2000 {
    reading = code.inspect(rng.bytes(code.packet_size())).reading()
    expect reading is :beyond_measurement or (reading is :measured(found) and found.rate > 0.05)
  }
}

// Until there are 32 packets, a payload with one check of each size may still have too few.
fn expect_stuck_receiver_is_seen(code: Code, level: u8) {
  one = code.inspect(List.filled(code.packet_size(), level))
  var tally = Tally(code.payload_size())
  for packets in 1..=40 {
    tally.add(one)
    is_early = one.checks() == 1 and packets < 32
    expect tally.reading() == if is_early { :too_few_packets } else { :beyond_measurement }
  }
}

test "a receiver that's stuck on one level is beyond measurement" {
  level = each(u8(0), 255)
  for payload_size in 1..=600 { expect_stuck_receiver_is_seen(Code(payload_size, 1), level) }
  for payload_size in [1500, 9000, 65_539] {
    expect_stuck_receiver_is_seen(Code(payload_size, 1), level)
  }
}

test "so is one with any payload size and seed" (payload_size: TestedSize, seed: u64) {
  expect_stuck_receiver_is_seen(Code(payload_size, seed), each(u8(0), 255))
}

// Returns the reading, and the share of the bits that were really flipped.
fn read_damaged(
  packets: Int,
  damage: fn(Int, edit [u8]) -> Int,
  payload_size: PayloadSize = 1500,
  seed: u64 = 1,
) -> (Reading, F64) {
  code = Code(payload_size, seed)
  sent = code.encode(List.filled(payload_size, u8(0)))
  var tally = Tally(payload_size), flips = 0
  for index in 0..packets {
    var packet = copy sent
    flips += damage(index, edit packet)
    tally.add(code.inspect(packet))
  }

  (tally.reading(), F64(flips) / F64(8 * packets * code.packet_size()))
}

test "a link that fades or drops out is called uneven, and its mean rate is within the bounds" {
  (usual, worst, period) = each((1e-6, 0.5, 2), (1e-6, 0.5, 100), (1e-4, 0.02, 5), (1e-3, 0.1, 10))
  var rng = random.new(1)
  (reading, truth) = read_damaged(1000, (index, edit packet) => {
    link.add_noise(edit rng, edit packet, if index % period == 0 { worst } else { usual })
  })

  expect reading is :uneven(found) and bounds_hold(found, truth)
  expect reading is :uneven(found) and truth / 3.0 < found.rate < 1.5 * truth
}

test "the bounds hold the mean rate 95 times in 100, even if a fade is too slight to show" {
  set_time_limit(120s)
  (payload_size, packets, usual, faded_packets, worst, is_hidden) = each(
    (1500, 1000, 1e-3, 1, 0.5, false),
    (1500, 300, 1e-4, 1, 0.01, false),
    (1500, 40, 1e-3, 4, 0.01, false),
    (1500, 40, 0.02, 3, 0.5, false),
    (1500, 2, 1e-9, 1, 0.01, false),
    (1500, 2, 0.02, 1, 0.5, false),
    (1500, 300, 1e-3, 1, 0.005, true),
    (1500, 300, 1e-4, 1, 0.001, true),
    (1500, 40, 1e-3, 4, 0.003, true),
    (1500, 40, 0.02, 3, 0.06, true),
    (256, 100, 1e-3, 1, 0.1, true),
    (64, 300, 1e-4, 1, 0.5, true),
    (8, 100, 1e-9, 1, 0.5, true),
  )

  var rng = random.new(1), held = 0, measured = 0
  for _ in 0..60 {
    (reading, truth) = read_damaged(packets, (index, edit packet) => {
      link.add_noise(edit rng, edit packet, if index < faded_packets { worst } else { usual })
    }, payload_size)

    if reading is :measured(_) { measured += 1 }
    if reading is :measured(found) | :uneven(found) and bounds_hold(found, truth) { held += 1 }
  }

  expect held >= 57

  // Otherwise this would only try the wide bounds of an uneven reading.
  if is_hidden { expect measured >= 30 }
}

// A bound that took a steady-looking link to be steady would miss about half of these.
test "so do the close bounds, on the deepest fades that often pass for steady" {
  (payload_size, packets, usual, faded_packets, worst) = each(
    (500, 10, 2e-3, 1, 0.03),
    (1500, 10, 1e-3, 1, 8e-3),
    (1500, 10, 1e-3, 5, 8e-3),
    (1500, 10, 0.01, 1, 0.08),
    (1500, 40, 1e-3, 4, 5e-3),
    (500, 200, 5e-3, 20, 0.015),
  )

  var rng = random.new(1), held = 0, measured = 0
  for _ in 0..500 {
    (reading, truth) = read_damaged(packets, (index, edit packet) => {
      link.add_noise(edit rng, edit packet, if index < faded_packets { worst } else { usual })
    }, payload_size)

    :measured(found) = reading else continue
    measured += 1
    if bounds_hold(found, truth) { held += 1 }
  }

  expect measured >= 150 and 100 * held >= 95 * measured
}

// Short bursts often fall below the lower bound, so the link looks worse than it is. Long ones
// seldom reach the trailer, so the smallest groups see only half of their share of the flips.
test "bursts that are too few to show stay under the upper bound, or if long, under twice that" {
  (packets, burst_size, most) = each((50, 2, 1.0), (300, 2, 1.0), (5, 150, 2.0), (1, 500, 2.0))
  var rng = random.new(1)
  for _ in 0..40 {
    (reading, truth) = read_damaged(packets, (_, edit packet) => {
      start = rng.below(packet.size - burst_size + 1)
      link.add_noise(edit rng, edit packet[start..start + burst_size], 0.5)
    })

    expect reading is :measured(found) | :uneven(found) and truth <= most * found.high
  }
}

// A burst's flips land in different groups, and so cancel less often than independent ones would.
test "short bursts are called uneven, and their mean rate is within the bounds" {
  var rng = random.new(each(0..5))
  (reading, truth) = read_damaged(2000, (_, edit packet) => {
    start = rng.below(packet.size - 1)
    link.add_noise(edit rng, edit packet[start..start + 2], 0.5)
  })

  expect reading is :uneven(found) and bounds_hold(found, truth)
  expect reading is :uneven(found) and 0.9 * truth < found.rate < 2.0 * truth
}

test "a fault in one bit of every byte is measured" {
  var rng = random.new(1)
  (reading, truth) = read_damaged(200, (_, edit packet) => {
    var flips = 0
    for edit byte in packet {
      if rng.chance(0.008) {
        byte ^= 1
        flips += 1
      }
    }

    flips
  })

  expect reading is :measured(found) and (found.rate / truth - 1.0).abs() < 0.1
}

// Returns how many bits were flipped.
fn invert(edit bytes: [u8]) -> Int {
  for edit byte in bytes { byte = ~byte }
  8 * bytes.size
}

// Groups with an even number of bits pass every check here.
test "a link that inverts every bit doesn't read as clean" {
  (reading, _) = read_damaged(each(1, 100), (_, edit packet) => invert(edit packet))
  expect reading is :uneven(found) and found.rate > 0.05 and found.high == 1.0
}

test "a link that inverts some of its packets is uneven, and its mean rate is within the bounds" {
  period = each(10, 2, 100)
  (reading, truth) = read_damaged(1000, (index, edit packet) => {
    if index % period == 0 { invert(edit packet) } else { 0 }
  })

  expect reading is :uneven(found) and bounds_hold(found, truth)
}

// These seeds deal none of the damaged bits into the smallest groups.
test "so is a link that garbles the start of every packet" {
  (payload_size, seed, garbled) = each((1500, 80, 60), (20, 62, 4))
  var rng = random.new(1)
  (reading, truth) = read_damaged(1000, (_, edit packet) => {
    link.add_noise(edit rng, edit packet[..garbled], 0.5)
  }, payload_size, u64(seed))

  expect reading is :uneven(found) and bounds_hold(found, truth)
}

// Something that happens to some of a link's packets, on top of its usual noise.
type Fault = fade(F64) | inversion | garbled_span(Size, Size)

type FaultKind = fade | inversion | garbled_span

fn draw_fault(edit rng: random.Rng, kind: FaultKind, payload_size: PayloadSize) -> Fault {
  match kind {
    :fade => :fade(draw_between(edit rng, 0.01, 0.5))
    :inversion => :inversion
    :garbled_span => {
      packet_size = Layout(payload_size).packet_size()
      size = draw_up_to(edit rng, packet_size)
      start = rng.below(packet_size - size + 1)
      :garbled_span(start, start + size)
    }
  }
}

// Returns the uneven estimates of 300 drawn links, each with its link's true rate.
fn read_drawn_links(kind: FaultKind) -> List<(Estimate, F64)> {
  var rng = random.new(1), found = List<(Estimate, F64)>()
  for _ in 0..300 {
    payload_size = draw_up_to(edit rng, 3000)
    fault = draw_fault(edit rng, kind, payload_size)
    usual_rate = draw_between(edit rng, 1e-7, 1e-2)
    period = draw_up_to(edit rng, 30)
    seed = rng.next()
    (reading, truth) = read_damaged(300, (index, edit packet) => {
      sent = copy packet
      _ = link.add_noise(edit rng, edit packet, usual_rate)
      if index % period == 0 {
        _ = match fault {
          :fade(rate) => link.add_noise(edit rng, edit packet, rate)
          :inversion => invert(edit packet)
          :garbled_span(start, end) => link.add_noise(edit rng, edit packet[start..end], 0.5)
        }
      }

      count_flips(sent, packet)
    }, payload_size, seed)

    if reading is :uneven(estimate) { found.push((estimate, truth)) }
  }

  found
}

fn count_flips(sent: [u8], received: [u8]) -> Int {
  var flips = 0
  for at, byte in sent { flips += (byte ^ received[at]).count_ones() }
  flips
}

test "an uneven reading's bounds hold the mean rate 95 times in 100, for each kind of fault" {
  links = read_drawn_links(each(FaultKind.all))
  held = links.count(((found, truth)) => bounds_hold(found, truth))
  expect links.size >= 100
  expect F64(held) / F64(links.size) >= 0.95
}

// Otherwise an upper bound of 1 would pass. A small payload has few checks, and so a looser bound.
test "and a fade's upper bound is usually under four times its mean rate" {
  links = read_drawn_links(:fade)
  close = links.count(((found, truth)) => found.high < 4.0 * truth)
  expect F64(close) / F64(links.size) >= 0.85
}

// What becomes of a packet, on top of the link's usual noise.
type Mishap = inverted | lost

// Returns the tally of some packets, and how many of their bits were really flipped.
fn send(
  edit rng: random.Rng,
  code: Code,
  packets: Int,
  usual_rate: F64,
  mishap: Mishap? = none,
) -> (Tally, Int) {
  sent = code.encode(rng.bytes(code.payload_size()))
  var tally = Tally(code.payload_size()), flips = 0
  for _ in 0..packets {
    var packet = copy sent
    usual_flips = link.add_noise(edit rng, edit packet, usual_rate)
    flips += match mishap {
      none => usual_flips
      some(:inverted) => invert(edit packet) - usual_flips
      some(:lost) => {
        packet = rng.bytes(packet.size)
        count_flips(sent, packet)
      }
    }

    tally.add(code.inspect(packet))
  }

  (tally, flips)
}

// Whether the link reads as uneven, with bounds that hold the share that was really flipped. Each
// mishap befalls one of its packets.
fn shows_mishaps(
  edit rng: random.Rng,
  code: Code,
  packets: Int,
  usual_rate: F64,
  mishaps: [Mishap],
) -> Bool {
  var (tally, flips) = send(edit rng, code, packets - mishaps.size, usual_rate)
  for mishap in mishaps {
    (one, its_flips) = send(edit rng, code, 1, usual_rate, mishap)
    tally.add(one)
    flips += its_flips
  }

  truth = F64(flips) / F64(8 * packets * code.packet_size())
  tally.reading() is :uneven(found) and bounds_hold(found, truth)
}

test "a few inverted or lost packets in 1,000 are uneven, and the bounds hold the mean rate" {
  (payload_size, usual_rate, count, mishap) = each(
    (1500, 1e-2, 10, Mishap.inverted),
    (500, 1e-2, 10, Mishap.inverted),
    (1500, 1e-3, 1, Mishap.inverted),
    (1500, 1e-3, 1, Mishap.lost),
  )

  code = Code(payload_size, 1)
  shown = count_tries(100, (edit rng) => {
    shows_mishaps(edit rng, code, 1000, usual_rate, List.filled(count, mishap))
  })

  expect shown >= 95
}

test "so is any link with from one to half of its packets inverted, lost, or some of each" {
  set_time_limit(120s)
  inverted_share = each(1.0, 0.0, 0.5, 0.1)
  shown = count_tries(300, (edit rng) => {
    code = Code(499 + draw_up_to(edit rng, 9000), rng.next())
    packets = 9 + draw_up_to(edit rng, 1000)
    usual_rate = draw_between(edit rng, 1e-6, 1e-2)
    mishaps = List.filled_by(draw_up_to(edit rng, packets / 2), _ => {
      if rng.chance(inverted_share) { Mishap.inverted } else { Mishap.lost }
    })

    shows_mishaps(edit rng, code, packets, usual_rate, mishaps)
  })

  expect shown >= 285
}

// Drawn links could meet the rule on the whole, and still miss it where it's hardest.
test "that holds 95 times in 100 at each of the limits" {
  set_time_limit(120s)
  code = Code(each(500, 512, 1500), 1)
  usual_rate = each(1e-9, 1e-2)
  (packets, inverted, lost) = each(
    (10, 1, 0),
    (10, 0, 1),
    (10, 5, 0),
    (10, 0, 5),
    (10, 1, 4),
    (20, 1, 9),
    (200, 1, 0),
    (200, 0, 1),
  )

  mishaps = List.filled(inverted, Mishap.inverted) + List.filled(lost, Mishap.lost)
  shown =
    count_tries(200, (edit rng) => { shows_mishaps(edit rng, code, packets, usual_rate, mishaps) })

  expect shown >= 190
}

test "an inverted packet shows in whichever batch it's sent, however the batches are added" {
  code = Code(1500, 1)
  inverted_batch = each(0..3)
  var rng = random.new(1), whole = Tally(1500), lists = List<List<Int>>()
  for index, packets in [1, 299, 700] {
    var batch = Tally(1500)
    for at in 0..packets {
      mishap: Mishap? = if index == inverted_batch and at == 0 { :inverted } else { none }
      (one, _) = send(edit rng, code, 1, 1e-3, mishap)
      batch.add(one)
      whole.add(one)
    }

    lists.push(batch.to_list())
  }

  var sum = Tally(1500)
  for index in each([0, 1, 2], [0, 2, 1], [1, 0, 2], [1, 2, 0], [2, 0, 1], [2, 1, 0]) {
    sum.add(Tally.from_list(lists[index]))
  }

  expect sum == whole and sum.reading() == whole.reading() and sum.reading() is :uneven(_)
}

// Otherwise an upper bound of 1 would pass the tests above.
test "a few inverted packets raise the upper bound to under three times the mean rate" {
  (usual_rate, inverted, truth) = each((1e-2, 10, 1.98e-2), (1e-3, 1, 2e-3))
  var rng = random.new(each(0..5))
  var (tally, _) = send(edit rng, Code(1500, 1), 1000 - inverted, usual_rate)
  tally.add(send(edit rng, Code(1500, 1), inverted, usual_rate, :inverted).0)
  expect tally.reading() is :uneven(found) and truth < found.high < 3.0 * truth
}

test "and lost packets are seldom taken for inverted ones" {
  kept = count_tries(100, (edit rng) => {
    var (tally, _) = send(edit rng, Code(500, 1), 500, 1e-6)
    tally.add(send(edit rng, Code(500, 1), 500, 1e-6, :lost).0)
    tally.reading() == Tally.from_counts(500, 1000, tally.counts()).reading()
  })

  expect kept >= 95
}

test "a tally with any packets that are known only by their totals is read by its totals" {
  counts = [64, 128, 411, 1495, 7432]
  var mixed = Tally.from_counts(1500, 999, counts)
  mixed.add(Code(1500, 1).inspect(Code(1500, 1).encode([0; 1500])))
  for tally in [Tally.from_counts(1500, 1000, counts), mixed, Tally.from_list(mixed.to_list())] {
    expect "{tally.reading()}" == "1.00e-3 (9.70e-4 to 1.55e-3)"
  }
}
