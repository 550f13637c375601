import system { FakeLog, FakeStdout }

test "the demo prints its table and its timeline" {
  set_time_limit(120s)

  var stdout = FakeStdout.new()
  code = with Console = edit stdout, Log = FakeLog.new() { main() }
  expect code == 0

  printed = stdout.out.utf8_lossy()
  for row in [
    "all three, with rewiring  ",
    "  shuffled                ",
    "  rebuilt from its degrees",
  ] {
    expect printed.lines()
      .any(line => line.starts_with("{row} 18529") and line.ends_with("[199, 193, 173]"))
  }

  expect printed.contains("5000  + 1835-4999 by copying(1089)\n")
}
