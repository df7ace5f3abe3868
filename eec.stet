// An error-estimating code. A few parity bits after each payload tell the receiver what share of
// the link's bits are being flipped, without saying which ones.

pub module

must not panic

import ./evidence
import ./fit
import ./groups { is_odd, is_set }
import ./layout
import ./meter
import ./reading
import ./sampler { Sampler }
import ./tally
import ./trailer

pub type Group = groups.Group

pub type Reading = reading.Reading
pub type Comparison = reading.Comparison
pub type Estimate = fit.Estimate
pub type Evidence = evidence.Evidence
pub type ChecksPerLevel = layout.ChecksPerLevel
pub type LevelCount = layout.LevelCount
pub type PayloadSize = layout.PayloadSize
pub type Layout = layout.Layout
pub type PacketCount = tally.PacketCount
pub type Tally = tally.Tally
pub type TallyError = tally.TallyError
pub type Meter = meter.Meter
pub type Memory = meter.Memory
pub type Best = meter.Best
pub type TickError = meter.TickError

// A payload or a packet doesn't have the number of bytes that its Code is for.
pub data WrongSize { expected: Size, actual: Size }

WrongSize is Shown {
  fn text(self) -> Text { "expected {@expected} bytes, but got {@actual}" }
}

// The bytes that a repeater would write don't all fall within the payload.
pub data OutsidePayload { offset: Int, size: Size, payload_size: PayloadSize }

OutsidePayload is Shown {
  fn text(self) -> Text {
    bytes = @size.with_noun("byte", "bytes")
    "can't write {bytes} at offset {@offset} of a {@payload_size}-byte payload"
  }
}

// Both ends of a link make one from the same payload size and seed. A packet carries neither, since
// the link would damage them too.
pub type Code { sampler: Sampler }

pub fn Code.new(payload_size: PayloadSize, seed: u64) -> Code {
  claim result.payload_size() == payload_size
  claim result.packet_size() == payload_size + 1 or 100 * result.packet_size() <= 104 * payload_size

  Code { sampler: Sampler(Layout(payload_size), seed) }
}

pub fn Code.payload_size(self) -> PayloadSize { @sampler.layout.payload_size }

pub fn Code.packet_size(self) -> Size { @sampler.layout.packet_size() }

// Returns the payload followed by its checks.
pub fn Code.encode(self, payload: [u8]) -> List<u8> fails WrongSize {
  claim fails == (payload.size != @payload_size())
  claim if succeeds {
    result.size == @packet_size() and result[..payload.size] == payload
  }

  claim if succeeds { @is_intact(result) and @has_fixed_spare_bits(result) }

  check_size(payload, @payload_size())
  var packet = List<u8>()
  packet.reserve(@packet_size())
  packet.extend(payload)
  packet.grow_to(@packet_size(), 0)
  @stamp(edit packet)
  packet
}

// Encodes in place. The packet starts with its payload, and the checks overwrite the rest.
pub fn Code.stamp(self, edit packet: [u8]) fails WrongSize {
  claim fails == (packet.size != @packet_size())
  claim if fails { packet == old packet }
  claim if succeeds { packet[..@payload_size()] == (old packet)[..@payload_size()] }
  claim if succeeds { @is_intact(packet) and @has_fixed_spare_bits(packet) }

  check_size(packet, @packet_size())
  checks = @trailer_for(packet[..@payload_size()])
  packet[@payload_size()..].copy_from(checks[..@sampler.layout.trailer_size()])
  proof trailer_follows_payload(self, packet)
}

// For a repeater. Writes `bytes` over the payload, starting at `offset`, and leaves the packet
// failing just the checks that it failed before.
pub fn Code.rewrite(self, edit packet: [u8], offset: Int, bytes: [u8])
    fails WrongSize | OutsidePayload {
  spec end = offset + bytes.size

  claim if packet.size != @packet_size() {
    fails WrongSize
  } else if offset < 0 or end > @payload_size() {
    fails OutsidePayload
  } else {
    succeeds
  }

  claim if fails { packet == old packet }
  claim if succeeds {
    every at in 0..@payload_size() {
      packet[at] == if offset <= at < end { bytes[at - offset] } else { (old packet)[at] }
    }
  }

  claim if succeeds { @fail_same_checks(packet, old packet) }
  claim if succeeds {
    every bit in @check_bit(@layout().levels, 0)..8 * packet.size {
      is_set(packet, bit) == is_set(old packet, bit)
    }
  }

  check_size(packet, @packet_size())
  payload_size = @payload_size()
  if offset < 0 or offset > payload_size - bytes.size {
    fail OutsidePayload { offset, size: bytes.size, payload_size }
  }

  // Stamping the packet afresh would erase the damage of earlier hops, so only the checks that the
  // new bytes change are flipped.
  before = @trailer_for(packet[..payload_size])
  packet[offset..offset + bytes.size].copy_from(bytes)
  after = @trailer_for(packet[..payload_size])
  trailer.flip_differences(edit packet[payload_size..], before, after)
  proof trailer_follows_payload(self, old packet)
  proof trailer_follows_payload(self, packet)
}

// Returns the tally of one received packet.
pub fn Code.inspect(self, packet: [u8]) -> Tally fails WrongSize {
  claim terminates
  claim fails == (packet.size != @packet_size())
  claim if succeeds { result.is_one_packet() and result.layout == @layout() }
  claim if succeeds and @is_intact(packet) { result.is_clean() }
  claim if succeeds {
    every level in 0..@layout().levels {
      result.failed[level] == range_list(0, @layout().checks_per_level)
        .count(check => @fails_check(packet, level, check))
    }
  }

  check_size(packet, @packet_size())
  expected = @trailer_for(packet[..@payload_size()])
  proof trailer_follows_payload(self, packet)
  found = tally.compare_trailers(@sampler.layout, expected, packet[@payload_size()..])

  // This step makes the claim about intact packets quick to prove.
  prove every level in 0..@layout().levels {
    if @is_intact(packet) { found.failed[level] == 0 }
  }

  found
}

pub spec fn Code.layout(self) -> Layout { @sampler.layout }

// The group that the seed dealt a bit of the payload into.
pub spec fn Code.group_of(self, bit: Int) -> Group {
  require 0 <= bit

  @sampler.group_of(bit)
}

pub spec fn Code.ones_in(self, group: Group, payload: [u8], bits: Int) -> Int {
  @sampler.ones_in(group, payload, bits)
}

// Which bit of a packet holds a check.
pub spec fn Code.check_bit(self, level: Int, check: Int) -> Int {
  8 * @payload_size() + trailer.bit_for(@layout().checks_per_level, level, check)
}

// What a check's bit should be: the parity of its group, and inverted for every other check.
pub spec fn Code.expected_bit(self, payload: [u8], level: Int, check: Int) -> Bool {
  ones = @ones_in(Group { level, check }, payload, 8 * payload.size)
  is_odd(ones) != trailer.is_inverted(@check_bit(level, check))
}

pub spec fn Code.fails_check(self, packet: [u8], level: Int, check: Int) -> Bool {
  require packet.size == @packet_size()

  is_set(packet, @check_bit(level, check)) != @expected_bit(packet[..@payload_size()], level, check)
}

pub spec fn Code.fail_same_checks(self, a: [u8], b: [u8]) -> Bool {
  a.size == b.size == @packet_size() and every level in 0..@layout().levels {
    every check in 0..@layout().checks_per_level {
      @fails_check(a, level, check) == @fails_check(b, level, check)
    }
  }
}

// Whether a packet has just the checks that its payload calls for.
pub spec fn Code.is_intact(self, packet: [u8]) -> Bool {
  packet.size == @packet_size() and every level in 0..@layout().levels {
    every check in 0..@layout().checks_per_level { not @fails_check(packet, level, check) }
  }
}

// Whether the bits after the last check are those of 0x55. With `is_intact`, this fixes every bit
// of the trailer.
pub spec fn Code.has_fixed_spare_bits(self, packet: [u8]) -> Bool {
  every bit in @check_bit(@layout().levels, 0)..8 * @packet_size() {
    is_set(packet, bit) == (bit % 2 == 0)
  }
}

fn Code.trailer_for(self, payload: [u8]) -> trailer.Buffer {
  require payload.size == @payload_size()

  claim every level in 0..@layout().levels {
    every check in 0..@layout().checks_per_level {
      is_set(result, trailer.bit_for(@layout().checks_per_level, level, check))
        == @expected_bit(payload, level, check)
    }
  }

  claim trailer.is_blank_from(result, @layout().levels * @layout().checks_per_level)

  trailer.pack(@sampler.layout, @sampler.parities(payload))
}

fn check_size(bytes: [u8], expected: Size) fails WrongSize {
  if bytes.size != expected { fail WrongSize { expected, actual: bytes.size } }
}

proof fn trailer_follows_payload(code: Code, packet: [u8]) {
  require packet.size == code.packet_size()

  spec checks = code.layout().checks_per_level

  claim every level in 0..code.layout().levels {
    every check in 0..checks {
      bit = trailer.bit_for(checks, level, check)
      bit < 8 * code.layout().trailer_size()
        and is_set(packet[code.payload_size()..], bit)
          == is_set(packet, code.check_bit(level, check))
    }
  }
}
