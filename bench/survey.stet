// Measures how a meter holds and follows, for the table in README.md. It takes 10 to 30 minutes.

import eec { PayloadSize }
import random
import ../simulation/trials { Link, Step, turn }

const runs = 200
const most_ticks = 200

// Each payload size with its packets a tick.
const traffic: List<(PayloadSize, Int)> = [
  (1500, 100),
  (1500, 10),
  (1500, 1),
  (256, 100),
  (256, 10),
  (64, 100),
  (64, 10),
  (20, 100),
]

// The ticks that are enough in 95 runs of 100, going up or down, after 100 steady ones.
fn time_to_follow(edit rng: random.Rng, link: Link, low: F64, high: F64) -> Text {
  var slowest = 0
  for (before, after) in [(low, high), (high, low)] {
    step = Step { before, after, steady_ticks: 100 }
    times = List.filled_by(runs, _ => link.ticks_to_follow(edit rng, step, most_ticks))
    ranked = times.map(ticks => ticks else Int.max_value()).sorted()
    slowest = max(slowest, ranked[runs * 95 / 100 - 1])
  }

  if slowest > most_ticks { "over {most_ticks}" } else { "{slowest}" }
}

// The share of ticks that are within a factor of 1.5, on a turn to 1e-4 and back at 5% a tick.
fn share_near(edit rng: random.Rng, link: Link) -> Text {
  falling = turn(1e-2, 0, 0.95, 1e-4)
  error_rates = falling + falling.reversed()
  misses = List.filled_by(runs, _ => link.count_misses(edit rng, error_rates)).sum()
  "{(100.0 - F64(100 * misses) / F64(runs * error_rates.size)).to_fixed(1)}%"
}

fn share_settled(edit rng: random.Rng, link: Link) -> Text {
  settled =
    List.filled_by(runs, run => link.settles(edit rng, [1e-5, 1e-4, 1e-3, 1e-2, 0.1][run % 5]))
  "{F64(100 * settled.count(it_did => it_did)) / F64(runs)}%"
}

fn main() {
  var rng = random.new(1)
  for (payload_size, packets) in traffic {
    link = Link { payload_size, packets }
    var cells: List<Text> = ["{payload_size}", "{packets}", share_settled(edit rng, link)]
    for (low, high) in [(1e-5, 1e-4), (1e-3, 1e-2), (1e-4, 2e-4), (1e-2, 2e-2)] {
      cells.push(time_to_follow(edit rng, link, low, high))
    }

    cells.push(share_near(edit rng, link))
    Console.print("| {cells.join(" | ")} |")
  }
}
