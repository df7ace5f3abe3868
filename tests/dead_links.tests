// Real packets on links that carry nothing: pure noise, and receivers that are stuck.

import eec { Code, Tally }
import random
import ../simulation/runs { Run }
import ./helpers { TestedSize }

test "pure noise is beyond measurement" {
  var rng = random.new(each(0..10))
  expect Run.steady(20, 0.5).send(edit rng, Code(1500, 1)).tally.reading() == :beyond_measurement
}

test "even one packet of pure noise never reads as a usable link" {
  code = Code(1500, 1)
  var rng = random.new(1)
  for _ in 0..2000 {
    reading = code.inspect(rng.bytes(code.packet_size())).reading()
    expect reading is :beyond_measurement or (reading is :measured(found) and found.rate > 0.05)
  }
}

// Until there are 32 packets, a payload with one check of each size may still have too few.
fn expect_stuck_receiver_is_seen(code: Code, level: u8) {
  one = code.inspect(List.filled(code.packet_size(), level))
  var tally = Tally(code.payload_size())
  for packets in 1..=40 {
    tally.add(one)
    is_early = one.checks() == 1 and packets < 32
    expect tally.reading() == if is_early { :too_few_packets } else { :beyond_measurement }
  }
}

test "a receiver that's stuck on one level is beyond measurement" {
  level = each(u8(0), 255)
  for payload_size in 1..=600 { expect_stuck_receiver_is_seen(Code(payload_size, 1), level) }
  for payload_size in [1500, 9000, 65_539] {
    expect_stuck_receiver_is_seen(Code(payload_size, 1), level)
  }
}

test "a stuck receiver is beyond measurement with any payload size and seed" (
  payload_size: TestedSize,
  seed: u64,
) {
  expect_stuck_receiver_is_seen(Code(payload_size, seed), each(u8(0), 255))
}
