// Rules about several calls. This file is only here for its proofs.

import ./eec { Code, Tally }

pub fn undamaged_packets_are_clean(code: Code, payload: [u8]) -> Bool {
  require payload.size == code.payload_size()

  claim succeeds and result

  code.inspect(code.encode(payload)).is_clean()
}

// Adding a whole batch is the same as adding its parts one by one.
pub fn grouping_is_ignored(a: Tally, b: Tally, c: Tally) -> Bool {
  claim if succeeds { result }

  var one_by_one = a, batch = b, together = a
  one_by_one.add(b)
  one_by_one.add(c)
  batch.add(c)
  together.add(batch)
  one_by_one == together
}

pub fn order_is_ignored(a: Tally, b: Tally) -> Bool {
  claim if succeeds { result }

  var a_first = a, b_first = b
  a_first.add(b)
  b_first.add(a)
  a_first == b_first
}

// One tower can send its tally to the other, which gets the same tally.
pub fn a_rebuilt_tally_is_the_same(tally: Tally) -> Bool {
  claim succeeds and result

  Tally.from_counts(tally.layout.payload_size, tally.packets, tally.counts()) == tally
}
