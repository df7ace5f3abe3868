// Real packets on links that lose or invert some of them. Those are called strays.

import eec { Code, Tally }
import random
import ../simulation/drawn { draw_count }
import ../simulation/runs { Run }
import ../simulation/tallies { totals_of }
import ./helpers { bounds_hold, count_tries, draw_between, draw_up_to }

// Whether the run reads as uneven, with bounds that hold the share that was really flipped.
fn shows_strays(edit rng: random.Rng, run: Run, code: Code) -> Bool {
  sent = run.send(edit rng, code)
  sent.tally.reading() is :uneven(found) and bounds_hold(found, sent.true_rate())
}

test "a few inverted or lost packets in 1,000 are uneven, and the bounds hold the mean rate" {
  (payload_size, run) = each(
    (1500, Run { packets: 1000, usual_rate: 1e-2, inverted: 10 }),
    (500, Run { packets: 1000, usual_rate: 1e-2, inverted: 10 }),
    (1500, Run { packets: 1000, usual_rate: 1e-3, inverted: 1 }),
    (1500, Run { packets: 1000, usual_rate: 1e-3, lost: 1 }),
  )

  code = Code(payload_size, 1)
  shown = count_tries(100, (edit rng) => shows_strays(edit rng, run, code))
  expect shown >= 95
}

test "from one stray packet to half of them make any link uneven, and the bounds hold its mean" {
  set_time_limit(120s)
  inverted_share = each(1.0, 0.0, 0.5, 0.1)
  shown = count_tries(300, (edit rng) => {
    code = Code(499 + draw_up_to(edit rng, 9000), rng.next())
    packets = 9 + draw_up_to(edit rng, 1000)
    usual_rate = draw_between(edit rng, 1e-6, 1e-2)
    strays = draw_up_to(edit rng, packets / 2)
    inverted = draw_count(edit rng, strays, inverted_share)
    shows_strays(edit rng, Run { packets, usual_rate, lost: strays - inverted, inverted }, code)
  })

  expect shown >= 285
}

// Drawn links could meet the rule on the whole, and still miss it where it's hardest.
test "strays show 95 times in 100 at the limits of the payload size, the rate and their number" {
  set_time_limit(120s)
  code = Code(each(500, 512, 1500), 1)
  usual_rate = each(1e-9, 1e-2)
  (packets, inverted, lost) = each(
    (10, 1, 0),
    (10, 0, 1),
    (10, 5, 0),
    (10, 0, 5),
    (10, 1, 4),
    (20, 1, 9),
    (200, 1, 0),
    (200, 0, 1),
  )

  run = Run { packets, usual_rate, lost, inverted }
  expect count_tries(200, (edit rng) => shows_strays(edit rng, run, code)) >= 190
}

test "an inverted packet shows in whichever batch it's sent, however the batches are added" {
  code = Code(1500, 1)
  inverted_batch = each(0..3)
  var rng = random.new(1), whole = Tally(1500), lists = List<List<Int>>()
  for index, packets in [1, 299, 700] {
    var batch = Tally(1500)
    for at in 0..packets {
      inverted = Int(index == inverted_batch and at == 0)
      one = Run { packets: 1, usual_rate: 1e-3, inverted }.send(edit rng, code).tally
      batch.add(one)
      whole.add(one)
    }

    lists.push(batch.to_list())
  }

  var sum = Tally(1500)
  for index in each([0, 1, 2], [0, 2, 1], [1, 0, 2], [1, 2, 0], [2, 0, 1], [2, 1, 0]) {
    sum.add(Tally.from_list(lists[index]))
  }

  expect sum == whole and sum.reading() == whole.reading() and sum.reading() is :uneven(_)
}

// Otherwise an upper bound of 1 would pass the tests of inverted packets.
test "a few inverted packets raise the upper bound to under three times the mean rate" {
  (usual_rate, inverted, truth) = each((1e-2, 10, 1.98e-2), (1e-3, 1, 2e-3))
  var rng = random.new(each(0..5))
  tally = Run { packets: 1000, usual_rate, inverted }.send(edit rng, Code(1500, 1)).tally
  expect tally.reading() is :uneven(found) and truth < found.high < 3.0 * truth
}

test "lost packets are seldom taken for inverted ones" {
  kept = count_tries(100, (edit rng) => {
    tally = Run { packets: 1000, usual_rate: 1e-6, lost: 500 }.send(edit rng, Code(500, 1)).tally
    tally.reading() == totals_of(tally).reading()
  })

  expect kept >= 95
}

// Groups with an even number of bits pass every check here.
test "a link that inverts every bit doesn't read as clean" {
  packets = each(1, 100)
  var rng = random.new(1)
  sent = Run { packets, usual_rate: 0.0, inverted: packets }.send(edit rng, Code(1500, 1))
  reading = sent.tally.reading()
  expect reading is :uneven(found) and found.rate > 0.05 and found.high == 1.0
}

test "a link that inverts some of its packets is uneven, and its mean rate is within the bounds" {
  var rng = random.new(1)
  run = Run { packets: 1000, usual_rate: 0.0, inverted: each(100, 500, 10) }
  expect shows_strays(edit rng, run, Code(1500, 1))
}
