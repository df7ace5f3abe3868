// Changes packets on their way, as a repeater does.

import codec
import eec { Code, OutsidePayload, WrongSize }

const seed = 2027

// The packet for the payload 00 01 02 … 13.
fn counting_packet() -> List<u8> {
  Code(20, seed).encode(List.filled_by(20, index => u8(index)))
}

test "a change fails no check, and writing the old bytes back undoes it" {
  code = Code(20, seed)
  var packet = counting_packet()
  expect codec.hex(packet) == "000102030405060708090a0b0c0d0e0f1011121355"
  code.rewrite(edit packet, 3, [0xff, 0x80])
  expect codec.hex(packet) == "000102ff8005060708090a0b0c0d0e0f1011121341"
  expect code.inspect(packet).is_clean()
  code.rewrite(edit packet, 3, [0x03, 0x04])
  expect packet == counting_packet()
}

test "the payload's last byte can be written" {
  var packet = counting_packet()
  Code(20, seed).rewrite(edit packet, 19, [0xaa])
  expect codec.hex(packet) == "000102030405060708090a0b0c0d0e0f101112aa5d"
}

test "writing no bytes changes nothing" {
  var packet = counting_packet()
  Code(20, seed).rewrite(edit packet, each(0..=20), [])
  expect packet == counting_packet()
}

test "a one-byte payload can be written again and again" {
  code = Code(1, seed)
  var packet = code.encode([0x00])
  expect codec.hex(packet) == "0055"
  code.rewrite(edit packet, 0, [0xff])
  expect codec.hex(packet) == "ff56"
  code.rewrite(edit packet, 0, [0x01])
  expect codec.hex(packet) == "0154"
}

test "nine bytes at the start of 1,500 zeros give the saved checks" {
  code = Code(1500, seed)
  var packet = code.encode([0; 1500])
  code.rewrite(edit packet, 0, [1, 2, 3, 4, 5, 6, 7, 8, 9])
  expect codec.hex(packet[1500..]) == "55".repeat(15) + "5dcd5d5d45"
}

test "bytes that don't all fall within the payload are refused, and change nothing" {
  (size, offset) = each(
    (2, 19),
    (1, 20),
    (0, 21),
    (1, -1),
    (1, Int.max_value()),
    (0, -1),
    (1, Int.min_value()),
    (21, 0),
  )

  var packet = counting_packet()
  expect Code(20, seed)
    .rewrite(edit packet, offset, List.filled(size, u8(0xaa))) fails OutsidePayload {
      offset,
      size,
      payload_size: 20,
    }

  expect packet == counting_packet()
}

test "a packet of the wrong size is refused for that first, and left as it was" {
  actual = each(20, 22)
  var packet = List.filled(actual, u8(7))
  expect Code(20, seed).rewrite(edit packet, each(0, 30), [0xaa]) fails WrongSize {
    expected: 21,
    actual,
  }

  expect packet == List.filled(actual, u8(7))
}

fn printed_refusal(packet_size: Size, offset: Int, size: Size) -> Text {
  var packet = List.filled(packet_size, u8(0))
  Code(20, seed).rewrite(edit packet, offset, List.filled(size, u8(0))) catch e { return "{e}" }
  "accepted"
}

test printed_refusal {
  22, 0, 1  => "expected 21 bytes, but got 22"
  21, 19, 2 => "can't write 2 bytes at offset 19 of a 20-byte payload"
  21, -1, 1 => "can't write 1 byte at offset -1 of a 20-byte payload"
}
