// Tries a meter on simulated links, for the tests and the survey.

import eec { Layout, Meter, PayloadSize, Tally }
import random

// What becomes of one packet in 1,000.
pub type Strays = absent | lost | inverted | either

pub data Link { payload_size: PayloadSize = 1500, packets: Int = 100, strays: Strays = :absent }

// Returns the tally of one tick.
pub fn Link.draw(self, edit rng: random.Rng, error_rate: F64) -> Tally {
  layout = Layout(@payload_size)
  strays = if @strays == :absent { 0 } else { draw_count(edit rng, @packets, 0.001) }
  var tally = draw_packets(edit rng, layout, @packets - strays, error_rate)
  for _ in 0..strays {
    is_lost = @strays == :lost or (@strays == :either and rng.chance(0.5))
    tally.add(draw_packets(edit rng, layout, 1, if is_lost { 0.5 } else { 1.0 - error_rate }))
  }

  tally
}

// No two checks share a bit, so each fails by itself. Drawing their counts is much quicker than
// damaging real packets.
fn draw_packets(edit rng: random.Rng, layout: Layout, packets: Int, error_rate: F64) -> Tally {
  chances = List.filled_by(layout.levels, level => {
    (1.0 - (1.0 - 2.0 * error_rate).pow(layout.group_bits(level))) / 2.0
  })

  var failed = List.filled(layout.levels, 0), squares = copy failed, worst = copy failed
  var worst_pair = 0
  for _ in 0..packets {
    var pair = 0
    for level, chance in chances {
      count = draw_count(edit rng, layout.checks_per_level, chance)
      failed[level] += count
      squares[level] += count * count
      worst[level] = max(worst[level], count)
      if level < 2 { pair += count }
    }

    worst_pair = max(worst_pair, pair)
  }

  header: List<Int> = [layout.payload_size, packets, 1, worst_pair]
  Tally.from_list(header + failed + squares + worst)
}

// Draws from a binomial, by going through the counts until their chances add up to a uniform draw.
pub fn draw_count(edit rng: random.Rng, tries: Int, chance: F64) -> Int {
  // Counting the rarer outcome keeps the first chance from rounding to 0.
  rarer = min(chance, 1.0 - chance)

  // With this many of each outcome, the count is close to normal.
  if F64(tries) * rarer > 200.0 {
    mean = F64(tries) * chance
    return (mean + rng.normal() * (mean * (1.0 - chance)).sqrt()).round().to_int_clamped(0, tries)
  }

  var count = 0, exactly = (F64(tries) * (-rarer).log1p()).exp(), left = rng.float()
  while count < tries and left >= exactly {
    left -= exactly
    exactly *= F64(tries - count) / F64(count + 1) * rarer / (1.0 - rarer)
    count += 1
  }

  if chance > 0.5 { tries - count } else { count }
}

// Whether 600 steady ticks all stay in the span.
pub fn Link.settles(self, edit rng: random.Rng, error_rate: F64) -> Bool {
  var meter = Meter(@payload_size, 600)
  for _ in 0..600 { meter.tick(@draw(edit rng, error_rate)) }
  meter.span() == 600
}

pub data Step { before: F64, after: F64, steady_ticks: Int = 20 }

// How many ticks it takes for all of those before a step to leave the span, if it's `most` or less.
pub fn Link.ticks_to_follow(self, edit rng: random.Rng, step: Step, most: Int) -> Int? {
  var meter = Meter(@payload_size, 10_000)
  for _ in 0..step.steady_ticks { meter.tick(@draw(edit rng, step.before)) }
  for ticks in 1..=most {
    meter.tick(@draw(edit rng, step.after))
    if meter.span() <= ticks { return ticks }
  }

  none
}

pub fn Link.follows(self, edit rng: random.Rng, step: Step, most_ticks: Int) -> Bool {
  @ticks_to_follow(edit rng, step, most_ticks) is not none
}

// On how many ticks the estimate isn't within a factor of 1.5 of that tick's rate.
pub fn Link.count_misses(self, edit rng: random.Rng, error_rates: [F64]) -> Int {
  var meter = Meter(@payload_size, 600), misses = 0
  for error_rate in error_rates {
    meter.tick(@draw(edit rng, error_rate))
    is_near =
      meter.reading.estimate() is some(found) and error_rate / 1.5 <= found.rate <= 1.5 * error_rate
    if not is_near { misses += 1 }
  }

  misses
}

// The rates of a dish that rests, and then turns. Each tick's is `ratio` times the one before.
pub fn turn(start: F64, resting_ticks: Int, ratio: F64, end: F64) -> List<F64> {
  turning_ticks = ((end / start).ln() / ratio.ln()).to_int() else panic("it never gets there")
  List.filled(resting_ticks, start)
    + List.filled_by(turning_ticks + 1, at => start * ratio.powi(at))
}
