// The terms in which claims speak of a packet's bits, one at a time. None of this is compiled.

// The bits that one check covers.
pub spec data Group { level: Int, check: Int }

// Bits are numbered from the low bit of the first byte.
pub spec fn is_set(bytes: [u8], bit: Int) -> Bool {
  0 <= bit < 8 * bytes.size and has_bit(bytes[bit / 8], bit % 8)
}

pub spec fn is_odd(count: Int) -> Bool { count % 2 == 1 }
