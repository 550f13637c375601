import system { FakeLog, FakeStdout }

test "the demo prints its table and its timeline" {
  set_time_limit(120s)

  var stdout = FakeStdout.new()
  code = with Console = edit stdout, Log = FakeLog.new() { main() }
  expect code == 0

  printed = stdout.out.utf8_lossy()
  for row in [
    "all three, with rewiring  ",
    "  shuffled                ",
    "  rebuilt from its degrees",
  ] {
    expect printed.lines()
      .any(line => line.starts_with("{row} 18409") and line.ends_with("[178, 172, 120]"))
  }

  expect printed.contains("4998  + 2129-4997 by copying(351)\n")
}
