// Steady links that flip some bits of a byte more often than others.

import eec { Tally }

// The ratios were 1, 2, 4, 8, 1, 2, 4, 8, and the seed was 2027.
test "the bounds hold the share that was flipped in 2,000 packets" {
  reading = Tally.from_list([
    1500, 2000, 1, 7, 1323, 2669, 7552, 20470, 31986,
    2123, 6037, 35176, 223188, 527154, 3, 6, 11, 19, 26,
  ]).reading()

  expect reading is :measured(found) and 7.5e-3 < found.low <= 1.001e-2 <= found.high < 1.25e-2
}
