import system { FakeLog, FakeStdout }

test "the demo shows the scripted storm, the comparison and the fit" {
  var stdout = FakeStdout.new()
  code = with Console = edit stdout, Log = FakeLog.new() { main() }
  expect code == 0

  text = stdout.out.utf8_lossy()
  expect text.contains("\n2027-06-18   7 to 12 °C 35.0 mm")
  expect text.contains("(760.0)") and text.contains("July has 41 mm of rain")
}
