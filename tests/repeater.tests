// Changes packets on their way, as a repeater does.

import codec
import eec { Code, OutsidePayload, Tally, WrongSize }
import random
import ../demo/link
import ./helpers { TestedSize }

const seed = 2027

// The packet for the payload 00 01 02 … 13.
fn counting_packet() -> List<u8> {
  Code(20, seed).encode(List.filled_by(20, index => u8(index)))
}

test "a change fails no check, and writing the old bytes back undoes it" {
  code = Code(20, seed)
  var packet = counting_packet()
  expect codec.hex(packet) == "000102030405060708090a0b0c0d0e0f1011121355"
  code.rewrite(edit packet, 3, [0xff, 0x80])
  expect codec.hex(packet) == "000102ff8005060708090a0b0c0d0e0f1011121341"
  expect code.inspect(packet).is_clean()
  code.rewrite(edit packet, 3, [0x03, 0x04])
  expect packet == counting_packet()
}

test "a repeater can write the payload's last byte" {
  var packet = counting_packet()
  Code(20, seed).rewrite(edit packet, 19, [0xaa])
  expect codec.hex(packet) == "000102030405060708090a0b0c0d0e0f101112aa5d"
}

test "writing no bytes changes nothing" {
  var packet = counting_packet()
  Code(20, seed).rewrite(edit packet, each(0..=20), [])
  expect packet == counting_packet()
}

test "a one-byte payload can be written again and again" {
  code = Code(1, seed)
  var packet = code.encode([0x00])
  expect codec.hex(packet) == "0055"
  code.rewrite(edit packet, 0, [0xff])
  expect codec.hex(packet) == "ff56"
  code.rewrite(edit packet, 0, [0x01])
  expect codec.hex(packet) == "0154"
}

test "nine bytes at the start of 1,500 zeros give the saved checks" {
  code = Code(1500, seed)
  var packet = code.encode([0; 1500])
  code.rewrite(edit packet, 0, [1, 2, 3, 4, 5, 6, 7, 8, 9])
  expect codec.hex(packet[1500..]) == "55".repeat(15) + "5dcd5d5d45"
}

test "bytes that don't all fall within the payload are refused, and change nothing" {
  (size, offset) = each(
    (2, 19),
    (1, 20),
    (0, 21),
    (1, -1),
    (1, Int.max_value()),
    (0, -1),
    (1, Int.min_value()),
    (21, 0),
  )

  var packet = counting_packet()
  expect Code(20, seed)
    .rewrite(edit packet, offset, List.filled(size, u8(0xaa))) fails OutsidePayload {
      offset,
      size,
      payload_size: 20,
    }

  expect packet == counting_packet()
}

test "a packet of the wrong size is refused for that first, and left as it was" {
  actual = each(20, 22)
  var packet = List.filled(actual, u8(7))
  expect Code(20, seed).rewrite(edit packet, each(0, 30), [0xaa]) fails WrongSize {
    expected: 21,
    actual,
  }

  expect packet == List.filled(actual, u8(7))
}

fn printed_refusal(packet_size: Size, offset: Int, size: Size) -> Text {
  var packet = List.filled(packet_size, u8(0))
  Code(20, seed).rewrite(edit packet, offset, List.filled(size, u8(0))) catch e { return "{e}" }
  "accepted"
}

test printed_refusal {
  22, 0, 1  => "expected 21 bytes, but got 22"
  21, 19, 2 => "can't write 2 bytes at offset 19 of a 20-byte payload"
  21, -1, 1 => "can't write 1 byte at offset -1 of a 20-byte payload"
}

// Writes drawn bytes over a drawn part of the payload, which may be none or all of it.
fn rewrite_anywhere(edit rng: random.Rng, code: Code, edit packet: [u8]) {
  offset = rng.below(code.payload_size() + 1)
  size = rng.below(code.payload_size() - offset + 1)
  code.rewrite(edit packet, offset, rng.bytes(size))
}

test "three repeaters on a perfect route cause no failed checks" {
  payload_size = each(64, 1500, 9000)
  code = Code(payload_size, seed)
  var rng = random.new(1), tally = Tally(payload_size)
  for _ in 0..1000 {
    var packet = code.encode(rng.bytes(payload_size))
    for _ in 0..3 {
      if payload_size == 1500 {
        code.rewrite(edit packet, 0, rng.bytes(9))
      } else {
        rewrite_anywhere(edit rng, code, edit packet)
      }
    }

    tally.add(code.inspect(packet))
  }

  expect tally.packets == 1000 and tally.is_clean()
}

test "damage on the last hop is counted as usual" {
  code = Code(1500, seed)
  var tally = Tally(1500)
  for n in 0..100 {
    var packet = code.encode([u8(n); 1500])
    code.rewrite(edit packet, 0, [u8(255 - n)])
    packet[15 * n] ^= 1
    tally.add(code.inspect(packet))
  }

  expect tally.counts() == [1, 1, 0, 13, 85]
  expect "{tally.reading()}" == "8.41e-5 (6.41e-5 to 1.09e-4)"
}

test "a flip before the repeater still fails its check, even if its byte is written over" {
  code = Code(64, seed)
  (offset, size) = each((0, 0), (0, 9), (0, 64))
  for bit in 0..8 * 64 + 10 {
    var packet = code.encode([0; 64])
    packet[bit / 8] ^= u8(1) << (bit % 8)
    arrived = code.inspect(packet)
    code.rewrite(edit packet, offset, List.filled(size, u8(0)))
    expect code.inspect(packet) == arrived and arrived.counts().sum() == 1
  }
}

test "the far tower reads a noisy route as it would if no repeater wrote anything" {
  hop_rates = each([1e-3, 1e-6, 1e-6], [1e-6, 1e-6, 1e-3], [1e-4, 2e-3, 5e-4])
  code = Code(1500, seed)
  var rng = random.new(1), changed = Tally(1500), untouched = Tally(1500)
  for _ in 0..1000 {
    var packet = code.encode(rng.bytes(1500))
    var twin = copy packet
    for hop, rate in hop_rates {
      if hop > 0 { rewrite_anywhere(edit rng, code, edit packet) }
      var same_noise = copy rng
      _ = link.add_noise(edit same_noise, edit twin, rate)
      _ = link.add_noise(edit rng, edit packet, rate)
    }

    changed.add(code.inspect(packet))
    untouched.add(code.inspect(twin))
  }

  expect changed == untouched
  route_rate = hop_rates[0] + hop_rates[1] + hop_rates[2]
  expect changed.reading() is :measured(found) and found.low < route_rate < found.high
}

test "a repeater whose receiver is stuck doesn't pass for a perfect route" {
  code = Code(1500, seed)
  var packet = [each(u8(0), 255); 1520]
  code.rewrite(edit packet, 0, List.filled(each(9, 1500), u8(7)))
  expect code.inspect(packet).reading() == :beyond_measurement
}

test "damaged spare bits are passed on as they came" {
  var packet = counting_packet()
  packet[20] ^= 0xe0
  Code(20, seed).rewrite(edit packet, 3, [0xff, 0x80])
  expect packet[20] == 0x41 ^ 0xe0
}

test "any change to any packet writes just its bytes, and keeps the tally" (
  payload_size: TestedSize,
  any_seed: u64,
  start: u16,
  bytes: [u8],
) {
  code = Code(payload_size, any_seed)
  offset = Int(start) % (payload_size + 1)
  written = bytes.first_items(payload_size - offset)
  var rng = random.stream(any_seed, 1)
  arrived = rng.bytes(code.packet_size())
  payload = concat([arrived[..offset], written, arrived[offset + written.size..payload_size]])

  var packet = copy arrived
  code.rewrite(edit packet, offset, written)
  expect packet[..payload_size] == payload
  expect code.inspect(packet) == code.inspect(arrived)

  // An undamaged packet becomes just what the sender would have made.
  var undamaged = code.encode(arrived[..payload_size])
  code.rewrite(edit undamaged, offset, written)
  expect undamaged == code.encode(payload)
}

// Writes a hop count and a time stamp into the payload's first nine bytes.
fn mark_hop(code: Code, edit packet: [u8], hop_count: u8, time_stamp: u64) {
  code.rewrite(edit packet, 0, concat([[hop_count], time_stamp.be_bytes()]))
}

test "README.md's repeater leaves the first hop's flip, and nothing else" {
  code = Code(1500, seed)
  var packet = code.encode([0; 1500])
  packet[700] ^= 1
  mark_hop(code, edit packet, 1, 1_799_366_400)
  expect packet[0] == 1 and packet.be64(1) == 1_799_366_400
  expect code.inspect(packet).counts().sum() == 1
}
