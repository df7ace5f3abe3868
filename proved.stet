// Rules about several calls. This file is only here for its proofs.

part proofs/damage

import ./eec { Code, Reading, Tally }
import ./groups { Group, is_odd, is_set }

pub fn undamaged_packets_are_clean(code: Code, payload: [u8]) -> Bool {
  require payload.size == code.payload_size()

  claim succeeds and result

  code.inspect(code.encode(payload)).is_clean()
}

pub spec fn is_flipped(sent: [u8], received: [u8], bit: Int) -> Bool {
  is_set(sent, bit) != is_set(received, bit)
}

// How many of a group's bits were flipped, among the first `bits` of a payload.
pub spec fn payload_flips(code: Code, sent: [u8], received: [u8], group: Group, bits: Int) -> Int {
  range_list(0, bits).count(bit => is_flipped(sent, received, bit) and code.group_of(bit) == group)
}

// How many of a check's bits were flipped, including its own.
pub spec fn flips_in(code: Code, sent: [u8], received: [u8], level: Int, check: Int) -> Int {
  payload_flips(code, sent, received, Group { level, check }, 8 * code.payload_size())
    + Int(is_flipped(sent, received, code.check_bit(level, check)))
}

// Here and below, `sent` may be any packet from `encode` or `stamp`, which claim that it's intact.
pub proof fn checks_with_odd_flips_fail(code: Code, sent: [u8], received: [u8]) {
  require code.is_intact(sent), received.size == sent.size <= Size.max_items()

  spec checks = range_list(0, code.layout().checks_per_level)

  claim every level in 0..code.layout().levels {
    code.inspect(received).failed[level]
      == checks.count(check => is_odd(flips_in(code, sent, received, level, check)))
  } by {
    level_counts_odd_flips(code, sent, received, level)
  }
}

pub proof fn only_the_damage_matters(code: Code, a: [u8], got_a: [u8], b: [u8], got_b: [u8]) {
  require code.is_intact(a), code.is_intact(b)
  require got_a.size == a.size <= Size.max_items(), got_b.size == b.size
  require every bit in 0..8 * a.size { is_flipped(a, got_a, bit) == is_flipped(b, got_b, bit) }

  claim code.inspect(got_a) == code.inspect(got_b)

  checks_with_odd_flips_fail(code, a, got_a)
  checks_with_odd_flips_fail(code, b, got_b)
  prove every level in 0..code.layout().levels {
    code.inspect(got_a).failed[level] == code.inspect(got_b).failed[level]
  } by {
    prove every check in 0..code.layout().checks_per_level {
      flips_in(code, a, got_a, level, check) == flips_in(code, b, got_b, level, check)
    } by {
      same_flips_count_the_same(
        code,
        a,
        got_a,
        b,
        got_b,
        Group { level, check },
        8 * code.payload_size(),
      )
    }
  }
}

// No bit goes unchecked, apart from the trailer's spare ones, and none is counted twice.
pub proof fn one_flip_fails_one_check(code: Code, sent: [u8], received: [u8], flipped: Int) {
  require code.is_intact(sent), received.size == sent.size <= Size.max_items()
  require 0 <= flipped < code.check_bit(code.layout().levels, 0)
  require every bit in 0..8 * sent.size { is_flipped(sent, received, bit) == (bit == flipped) }

  claim code.inspect(received).counts().sum() == 1

  own_level = group_of_any(code, flipped).level
  checks_with_odd_flips_fail(code, sent, received)
  prove every level in 0..code.layout().levels {
    code.inspect(received).failed[level] == Int(level == own_level)
  } by {
    only_flip_fails_its_level(code, sent, received, flipped, level)
  }

  single_one_sums_to_one(code.inspect(received).counts(), own_level)
}

// A repeater neither adds damage nor hides any, whatever state the packet came in.
pub fn a_change_keeps_the_tally(code: Code, arrived: [u8], offset: Int, bytes: [u8]) -> Bool {
  require arrived.size == code.packet_size(), 0 <= offset <= code.payload_size() - bytes.size

  claim succeeds and result

  var packet = copy arrived
  code.rewrite(edit packet, offset, bytes)
  code.inspect(packet) == code.inspect(arrived)
}

// Nor does it alter what later damage does. `changed` may be what any number of repeaters made of
// `arrived`, since `rewrite` claims that it fails the same checks.
pub proof fn later_damage_counts_the_same(
  code: Code,
  arrived: [u8],
  got_arrived: [u8],
  changed: [u8],
  got_changed: [u8],
) {
  require code.fail_same_checks(arrived, changed)
  require got_arrived.size == arrived.size <= Size.max_items(), got_changed.size == changed.size
  require every bit in 0..8 * arrived.size {
    is_flipped(arrived, got_arrived, bit) == is_flipped(changed, got_changed, bit)
  }

  claim code.fail_same_checks(got_arrived, got_changed)
  claim code.inspect(got_arrived) == code.inspect(got_changed)

  prove every level in 0..code.layout().levels {
    every check in 0..code.layout().checks_per_level {
      code.fails_check(got_arrived, level, check) == code.fails_check(got_changed, level, check)
    }
  } by {
    group = Group { level, check }
    bits = 8 * code.payload_size()
    flips_change_parity(code, arrived, got_arrived, group, bits)
    flips_change_parity(code, changed, got_changed, group, bits)
    same_flips_count_the_same(code, arrived, got_arrived, changed, got_changed, group, bits)
  }
}

// The tally is that of any number of copies of the packet.
pub proof fn only_zeros_are_beyond_measurement(code: Code, zeros: [u8], tally: Tally) {
  require zeros.size == code.packet_size() <= Size.max_items(), every byte in zeros { byte == 0 }
  require tally.layout == code.layout()
  require tally.packets >= if tally.layout.checks_per_level == 1 { 32 } else { 1 }
  require every level in 0..tally.layout.levels {
    tally.failed[level] == tally.packets * code.inspect(zeros).failed[level]
  }

  claim tally.reading() is :beyond_measurement

  checks = tally.layout.checks_per_level
  prove every level in 0..tally.layout.levels {
    if checks == 1 {
      level > 0 or tally.failed[0] == tally.checks()
    } else {
      2 * tally.failed[level] == tally.checks()
    }
  } by {
    zeros_fail_inverted_checks(code, zeros, level)
    cases checks
  }
}

// Adding a whole batch is the same as adding its parts one by one.
pub fn grouping_is_ignored(a: Tally, b: Tally, c: Tally) -> Bool {
  claim if succeeds { result }

  var one_by_one = a, batch = b, together = a
  one_by_one.add(b)
  one_by_one.add(c)
  batch.add(c)
  together.add(batch)
  one_by_one == together
}

pub fn order_is_ignored(a: Tally, b: Tally) -> Bool {
  claim if succeeds { result }

  var a_first = a, b_first = b
  a_first.add(b)
  b_first.add(a)
  a_first == b_first
}

// One tower can send its tally to the other, which gets the same tally.
pub fn a_rebuilt_tally_is_the_same(tally: Tally) -> Bool {
  claim succeeds and result

  Tally.from_list(tally.to_list()) == tally
}

// If it sends just its totals, the other gets the same totals.
pub fn rebuilt_totals_are_the_same(tally: Tally) -> Bool {
  claim succeeds and result

  rebuilt = Tally.from_counts(tally.layout.payload_size, tally.packets, tally.counts())
  rebuilt.layout == tally.layout
    and rebuilt.packets == tally.packets
    and rebuilt.failed == tally.failed
}

// These hold even for estimates that a caller has made up.
pub proof fn worse_is_the_reverse_of_better(a: Reading, b: Reading) {
  claim (a.compare(b) is :better) == (b.compare(a) is :worse)
  claim a.compare(a) is :unclear
}
