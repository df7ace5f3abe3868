import ./eec { Tally }
import ./simulation/tallies {
  copies_of, inverted_packet, lost_packet, read_totals, steady_tally, sum_of, totals_of,
}

type Count = Int where 0 <= it <= 32

test "any whole tally gives ordered bounds, and a rate of 0 only if no check failed" (
  batches: [([Count; 5], u32)],
  divisor: u8,
) {
  var tally = copies_of([0; 5], 1)
  for (counts, more) in batches {
    tally.add(copies_of(counts.map(count => count / (Int(divisor) + 1)), Int(more) + 1))
  }

  if tally.reading() is :measured(found) | :uneven(found) {
    expect 0.0 <= found.low <= found.rate <= found.high <= 1.0
    expect (found.rate == 0.0) == tally.is_clean()
  }
}

test "a saturated size has no say in a whole tally's closer upper bound" {
  one = copies_of([1, 1, 4, 10, 15], 20).reading()
  :measured(wide) = read_totals(20, [20, 20, 80, 200, 300]) else panic("not measured")
  expect one is :measured(close) and close.rate < close.high < wide.high
  expect copies_of([1, 1, 4, 10, 17], 20).reading() == one
}

test "a clean link's upper bound is about three flips in all of its bits" {
  expect "{copies_of([0; 5], 1000).reading()}" == "no errors seen (under 2.94e-7)"
}

test "a steady link's whole tally gives a closer upper bound than its totals do" {
  expect "{steady_tally().reading()}" == "9.99e-4 (9.43e-4 to 1.09e-3)"
  expect "{totals_of(steady_tally()).reading()}" == "9.99e-4 (9.44e-4 to 1.43e-3)"
}

test "one lost packet makes a steady link uneven, and an inverted one raises its bound further" {
  with_lost = sum_of([steady_tally(), lost_packet()])
  with_inverted = sum_of([steady_tally(), inverted_packet()])
  expect "{with_lost.reading()}" == "uneven, roughly 1.03e-3 (9.72e-4 to 5.22e-3)"
  expect "{with_inverted.reading()}" == "uneven, roughly 1.03e-3 (9.65e-4 to 8.82e-3)"
}

test "a lopsided link is measured, but is uneven with a lost packet or by its totals alone" {
  whole = Tally.from_list([
    1500, 3000000, 1, 3, 18638, 39327, 125103, 471430, 2902786,
    18748, 39821, 130153, 543418, 5623770, 2, 3, 4, 4, 9,
  ])

  with_lost = sum_of([whole, lost_packet()])
  expect "{whole.reading()}" == "1.00e-4 (9.92e-5 to 1.01e-4)"
  expect "{with_lost.reading()}" == "uneven, roughly 1.01e-4 (9.75e-5 to 2.31e-4)"
  expect "{totals_of(whole).reading()}" == "uneven, roughly 1.01e-4 (9.75e-5 to 6.06e-2)"
}
