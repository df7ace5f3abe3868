import system { FakeLog, FakeStdout }

// The rows of one of the demo's tables, which blank lines set apart from their titles.
fn rows_of(table_index: Int) -> List<Text> {
  var stdout = FakeStdout.new()
  code = with Console = edit stdout, Log = FakeLog.new() { main() }
  expect code == 0

  text = stdout.out.utf8_lossy()
  parts = text.split_text("\n\n").list()
  parts[2 * table_index + 1].lines()[1..].map(line => Text(line))
}

test "the reading goes from beyond measurement to clean as the dish comes round" {
  steps = rows_of(0)
  expect steps[0].ends_with("beyond measurement")
  expect steps[steps.size - 1].contains("no errors seen")
  expect steps.map(line => line.count("#")).is_sorted()
}

test "the crew overshoots the peak, is told so, and comes back to it" {
  [.., peak, past, turning_back, back, _] = rows_of(1) else panic("too few rows")
  expect peak.contains(" 0.0°") and peak.ends_with("unclear")
  expect past.contains("-0.4°") and past.ends_with("worse")

  // The dish was on the peak for these ticks.
  expect [26, 27, 28, 29, 30].any(tick => turning_back.ends_with("at tick {tick}."))
  expect back.contains(" 0.0°") and back.ends_with("unclear")
}
