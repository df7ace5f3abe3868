// Tries a meter on simulated links, for the tests and the survey.

import eec { Meter, PayloadSize, Tally }
import random
import ./drawn { Groups, draw_count }
import ./runs { Run }

// `packets` come in each tick, and each has these chances of being lost or inverted.
pub data Link {
  payload_size: PayloadSize = 1500,
  packets: Int = 100,
  lost_chance: F64 = 0.0,
  inverted_chance: F64 = 0.0,
}

// Returns the tally of one tick.
pub fn Link.draw(self, edit rng: random.Rng, usual_rate: F64) -> Tally {
  lost = draw_count(edit rng, @packets, @lost_chance)
  inverted = draw_count(edit rng, @packets - lost, @inverted_chance / (1.0 - @lost_chance))
  Run { packets: @packets, usual_rate, lost, inverted }.draw(edit rng, Groups.sized(@payload_size))
}

// Whether 600 steady ticks all stay in the span.
pub fn Link.settles(self, edit rng: random.Rng, error_rate: F64) -> Bool {
  var meter = Meter(@payload_size, 600)
  for _ in 0..600 { meter.tick(@draw(edit rng, error_rate)) }
  meter.span() == 600
}

pub data Step { before: F64, after: F64, steady_ticks: Int = 20 }

// How many ticks it takes for all of those before a step to leave the span, if it's `most` or less.
pub fn Link.ticks_to_follow(self, edit rng: random.Rng, step: Step, most: Int) -> Int? {
  var meter = Meter(@payload_size, 10_000)
  for _ in 0..step.steady_ticks { meter.tick(@draw(edit rng, step.before)) }
  for ticks in 1..=most {
    meter.tick(@draw(edit rng, step.after))
    if meter.span() <= ticks { return ticks }
  }

  none
}

pub fn Link.follows(self, edit rng: random.Rng, step: Step, most_ticks: Int) -> Bool {
  @ticks_to_follow(edit rng, step, most_ticks) is not none
}

// On how many ticks the estimate isn't within a factor of 1.5 of that tick's rate.
pub fn Link.count_misses(self, edit rng: random.Rng, error_rates: [F64]) -> Int {
  var meter = Meter(@payload_size, 600), misses = 0
  for error_rate in error_rates {
    meter.tick(@draw(edit rng, error_rate))
    is_near =
      meter.reading.estimate() is some(found) and error_rate / 1.5 <= found.rate <= 1.5 * error_rate
    if not is_near { misses += 1 }
  }

  misses
}

// The rates of a dish that rests, and then turns. Each tick's is `ratio` times the one before.
pub fn turn(start: F64, resting_ticks: Int, ratio: F64, end: F64) -> List<F64> {
  turning_ticks = ((end / start).ln() / ratio.ln()).to_int() else panic("it never gets there")
  List.filled(resting_ticks, start)
    + List.filled_by(turning_ticks + 1, at => start * ratio.powi(at))
}
