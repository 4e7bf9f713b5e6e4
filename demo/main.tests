import system { FakeStdout }

test "the demo draws the park three times, and begins with a cheapest route" {
  var stdout = FakeStdout.new()
  code = with Console = edit stdout { main() }
  expect code == 0
  printed = stdout.out.utf8_lossy()
  expect printed.starts_with("Tolerance 0. The cheapest route costs 330.\nThis one costs 330,")
  expect printed.count("| S") == 6
}
