import system { FakeLog, FakeStdout }

test "the reading goes from beyond measurement to clean as the dish comes round" {
  var stdout = FakeStdout.new()
  code = with Console = edit stdout, Log = FakeLog.new() { main() }
  expect code == 0

  text = stdout.out.utf8_lossy()
  steps = text.lines()[3..].map(line => Text(line))
  expect steps[0].ends_with("beyond measurement")
  expect steps[steps.size - 1].contains("no errors seen")
  expect steps.map(line => line.count("#")).is_sorted()
}
