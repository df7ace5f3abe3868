// Readings after more packets than a test could send.

import eec { Code, Tally }
import random
import ./traffic { send }

// Of every four packets, two were undamaged, one was pure noise and one was inverted.
test "430 million packets don't make a terrible link look good" {
  reading = Tally.from_list([
    1500, 430000000, 1, 55,
    1719971347, 1720003966, 5159938872, 5159995620, 1720030486,
    28379026093, 28380092508, 138458074996, 138459879134, 28381202082,
    31, 31, 32, 32, 31,
  ]).reading()

  var rng = random.new(1)
  expect reading is :uneven(found) and found.low <= 0.375 <= found.high
  expect reading.compare(send(edit rng, Code(1500, 2027), 2000, 0.15).reading()) != :better
}
