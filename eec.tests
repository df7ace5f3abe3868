import codec
import ./tests/helpers { TestedSize, flipped, random_bytes }

test "an undamaged packet keeps its payload, and fails no check" (size: TestedSize, seed: u64) {
  payload = random_bytes(size, seed)
  packet = Code(size, seed).encode(payload)
  expect packet[..size] == payload
  expect Code(size, seed).inspect(packet).is_clean()
}

test "stamping overwrites whatever was in the trailer" (size: TestedSize, seed: u64) {
  code = Code(size, seed)
  var packet = random_bytes(code.packet_size(), seed)
  expected = code.encode(packet[..size])
  code.stamp(edit packet)
  expect packet == expected
}

test "stamping overwrites the trailer's spare bits" {
  var packet = [u8(0); 21]
  packet[20] = each(u8(0x00), 0xFF)
  Code(20, 1).stamp(edit packet)
  expect packet[20] == 0x55
}

// These sizes have 1, 1, 2, 4, 8, 16 and 32 checks for each level.
test "each flipped bit fails one check, and the groups have the sizes that the layout gives" {
  size = each(1, 27, 64, 75, 130, 257, 501)
  code = Code(size, 3)
  shape = Layout(size)
  var packet = code.encode(random_bytes(size, 3)), total = Tally(size)
  for bit in 0..8 * size + shape.levels * shape.checks_per_level {
    packet[bit / 8] ^= u8(1) << (bit % 8)
    one = code.inspect(packet)
    expect one.counts().sum() == 1
    total.add(one)
    packet[bit / 8] ^= u8(1) << (bit % 8)
  }

  for level, count in total.counts() {
    expect F64(count) == shape.group_bits(level) * F64(shape.checks_per_level)
  }
}

test "the failed checks depend on the damage alone" (size: TestedSize, seed: u64, damage: [u16]) {
  code = Code(size, seed)
  zeros = flipped(code.encode(List.filled(size, u8(0))), damage)
  noise = flipped(code.encode(random_bytes(size, seed)), damage)
  expect code.inspect(zeros) == code.inspect(noise)
}

test "a receiver that's stuck on one level fails half of the checks" {
  expect Code(1500, 1).inspect([each(u8(0), 255); 1520]).counts() == [16; 5]
}

test "bytes of the wrong size are refused" {
  code = Code(64, 1)
  expect code.encode([0; 63]) fails WrongSize { expected: 64, actual: 63 }
  expect code.inspect([0; 64]) fails WrongSize { expected: 66, actual: 64 }
  var long = [u8(7); 67]
  expect code.stamp(edit long) fails WrongSize { expected: 66, actual: 67 }
  expect long == [7; 67]
}

fn trailer_hex(size: PayloadSize, seed: u64) -> Text {
  payload = List.filled_by(size, index => u8(index % 251))
  codec.hex(Code(size, seed).encode(payload)[size..])
}

// If these change, radios that run different versions can't measure each other.
test trailer_hex {
  64, 1   => "3254"
  1500, 1 => "69450b8f18b90c160a6907436dabadc21e234bcf"
  1500, 2 => "5aafedd66f576805ab8bbf57fd0f670fed29ff86"
}

// These cover each number of checks for a level, spare bits, and a partial word at the end.
test trailer_hex {
  1, 1         => "55"
  7, 1         => "51"
  27, 1        => "05"
  48, 1        => "41"
  75, 1        => "bd4951"
  130, 1       => "4f13287555"
  257, 1       => "cce77d91a99326bd910d"
  501, 1       => "8a882336e964e98d45f2553bd5e52718"
  9001, 1      => "4f445169d54d8a23536a1c8731878ddcf412c075d8d4bfbbae80ec04"
  1_000_003, 1 => "770bd761a7ec5c6b677dc44fca12b5dbd81028af56a2aa1b22281cd35e3d07c66dd7d6e20e351ab0"
}

test "the seed only makes a difference to payloads of 8 bytes or more" {
  (seed, trailer_of_eight) = each((1, "51"), (2, "57"), (2027, "5d"))
  expect codec.hex(Code(7, u64(seed)).encode([1, 2, 3, 4, 5, 6, 7])[7..]) == "50"
  expect codec.hex(Code(8, u64(seed)).encode([1, 2, 3, 4, 5, 6, 7, 8])[8..]) == trailer_of_eight
}
