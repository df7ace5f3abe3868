// Times the package on one core.

import eec { Code, Meter, Tally }
import random
import extra/timing
import ../simulation/tallies { steady_tally }

fn main() {
  var rng = random.new(1)
  steady = steady_tally()
  var full = Meter(1500, 10_000)
  for _ in 0..10_000 { full.tick(steady) }
  report = timing.run((edit bench) => {
    for payload_size in [64, 256, 1500, 9000, 65536] {
      code = Code(payload_size, 1)
      payloads = List.filled_by(16, _ => rng.bytes(payload_size))
      packets = payloads.map(payload => code.encode(payload))
      picks = timing.inputs(List.filled_by(16, index => index))
      var tally = Tally(payload_size)
      bench.time("encode {payload_size}", picks, pick => code.encode(payloads[pick]))
      bench.time("inspect and add {payload_size}", picks, pick => {
        tally.add(code.inspect(packets[pick]))
        tally.packets
      })

      var passing = copy packets[0]
      bench.time("rewrite 9 of {payload_size}", picks, pick => {
        code.rewrite(edit passing, 0, payloads[pick][..9])
        passing[payload_size]
      })
    }

    bench.time("new code 1500", timing.inputs([u64(1), 2]), seed => Code(1500, seed).packet_size())
    noisy = Tally.from_counts(1500, 100, [63, 124, 370, 1005, 1600])
    bench.time("reading", timing.inputs([noisy]), tally => tally.reading())
    bench.time("reading with a spread", timing.inputs([steady]), tally => tally.reading())
    bench.time("tick of a full meter", timing.inputs([steady]), tally => {
      full.tick(tally)
      full.span()
    })
  })

  Console.print(report.text())
}
