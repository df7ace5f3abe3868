// Shows that a check fails just if an odd number of its bits were flipped, and what follows from
// that.

part of proved

proof fn flips_change_parity(code: Code, sent: [u8], received: [u8], group: Group, bits: Int) {
  require sent.size == received.size == code.packet_size(), 0 <= bits <= 8 * code.payload_size()
  decreases bits

  spec size = code.payload_size()

  claim is_odd(payload_flips(code, sent, received, group, bits))
    == (is_odd(code.ones_in(group, sent[..size], bits))
      != is_odd(code.ones_in(group, received[..size], bits)))

  if bits > 0 {
    bit = bits - 1
    flips_change_parity(code, sent, received, group, bit)
    one_more_flip(code, sent, received, group, bit)
    one_more_one(code, sent, group, bit)
  }
}

proof fn one_more_flip(code: Code, sent: [u8], received: [u8], group: Group, bit: Int) {
  require 0 <= bit

  claim payload_flips(code, sent, received, group, bit + 1)
    == payload_flips(code, sent, received, group, bit)
      + Int(is_flipped(sent, received, bit) and code.group_of(bit) == group)
}

proof fn one_more_one(code: Code, packet: [u8], group: Group, bit: Int) {
  require packet.size == code.packet_size(), 0 <= bit < 8 * code.payload_size()

  spec payload = packet[..code.payload_size()]

  claim code.ones_in(group, payload, bit + 1)
    == code.ones_in(group, payload, bit) + Int(is_set(packet, bit) and code.group_of(bit) == group)
}

proof fn level_counts_odd_flips(code: Code, sent: [u8], received: [u8], level: Int) {
  require code.is_intact(sent), received.size == sent.size, 0 <= level < code.layout().levels

  spec checks = range_list(0, code.layout().checks_per_level)

  claim checks.count(check => code.fails_check(received, level, check))
    == checks.count(check => is_odd(flips_in(code, sent, received, level, check)))

  prove every check in 0..code.layout().checks_per_level {
    code.fails_check(received, level, check) == is_odd(flips_in(code, sent, received, level, check))
  } by {
    flips_change_parity(code, sent, received, Group { level, check }, 8 * code.payload_size())
  }
}

proof fn same_flips_count_the_same(
  code: Code,
  a: [u8],
  got_a: [u8],
  b: [u8],
  got_b: [u8],
  group: Group,
  bits: Int,
) {
  require every bit in 0..bits { is_flipped(a, got_a, bit) == is_flipped(b, got_b, bit) }

  claim payload_flips(code, a, got_a, group, bits) == payload_flips(code, b, got_b, group, bits)
}

proof fn only_flip_is_counted(
  code: Code,
  sent: [u8],
  received: [u8],
  flipped: Int,
  group: Group,
  bits: Int,
) {
  require 0 <= flipped,
    0 <= bits,
    every bit in 0..bits { is_flipped(sent, received, bit) == (bit == flipped) }
  decreases bits

  claim payload_flips(code, sent, received, group, bits)
    == Int(flipped < bits and code.group_of(flipped) == group)

  if bits > 0 {
    only_flip_is_counted(code, sent, received, flipped, group, bits - 1)
  }
}

// The group of any bit that's checked, whether it's in the payload or the trailer.
spec fn group_of_any(code: Code, bit: Int) -> Group {
  require 0 <= bit

  checks = code.layout().checks_per_level
  in_trailer = bit - 8 * code.payload_size()
  if in_trailer < 0 {
    code.group_of(bit)
  } else {
    Group { level: in_trailer / checks, check: in_trailer % checks }
  }
}

proof fn only_flip_fails_its_level(
  code: Code,
  sent: [u8],
  received: [u8],
  flipped: Int,
  level: Int,
) {
  require sent.size == code.packet_size(), 0 <= level < code.layout().levels, 0 <= flipped
  require every bit in 0..8 * sent.size { is_flipped(sent, received, bit) == (bit == flipped) }

  spec checks = code.layout().checks_per_level
  spec group = group_of_any(code, flipped)

  claim range_list(0, checks).count(check => is_odd(flips_in(code, sent, received, level, check)))
    == Int(group.level == level)

  prove every check in 0..checks {
    flips_in(code, sent, received, level, check) == Int(group == Group { level, check })
  } by {
    only_flip_is_counted(
      code,
      sent,
      received,
      flipped,
      Group { level, check },
      8 * code.payload_size(),
    )
    cases checks
  }

  prove every n in 0..checks + 1 {
    range_list(0, n).count(check => is_odd(flips_in(code, sent, received, level, check)))
      == Int(group.level == level and group.check < n)
  }
}

proof fn single_one_sums_to_one(counts: [Int], at: Int) {
  require 0 <= at < counts.size, every level, count in counts { count == Int(level == at) }

  claim counts.sum() == 1
}

proof fn zeros_fail_inverted_checks(code: Code, zeros: [u8], level: Int) {
  require zeros.size == code.packet_size(), every byte in zeros { byte == 0 }
  require 0 <= level < code.layout().levels

  spec checks = code.layout().checks_per_level

  claim range_list(0, checks).count(check => code.fails_check(zeros, level, check))
    == if checks == 1 { 1 - level % 2 } else { checks / 2 }

  prove every check in 0..checks {
    code.fails_check(zeros, level, check) == ((level * checks + check) % 2 == 0)
  } by {
    zeros_have_no_ones(code, zeros, Group { level, check }, 8 * code.payload_size())
  }

  prove every n in 0..checks + 1 {
    range_list(0, n).count(check => code.fails_check(zeros, level, check))
      == (n + 1 - (level * checks) % 2) / 2
  }
}

proof fn zeros_have_no_ones(code: Code, zeros: [u8], group: Group, bits: Int) {
  require zeros.size == code.packet_size(), every byte in zeros { byte == 0 }
  require 0 <= bits <= 8 * code.payload_size()
  decreases bits

  claim code.ones_in(group, zeros[..code.payload_size()], bits) == 0

  if bits > 0 { zeros_have_no_ones(code, zeros, group, bits - 1) }
}
