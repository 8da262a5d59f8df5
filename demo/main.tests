import system { FakeLog, FakeStdout }

test "the demo shows one dispute of each kind, and doesn't blame Cy for the last sentence" {
  var stdout = FakeStdout.new()
  code = with Console = edit stdout, Log = FakeLog.new() { main() }
  expect code == 0
  expect stdout.out.utf8_lossy() == """
    Agreement: 0.46
    Combined:
      fear, by 3 of 3: I was scared the first winter
      hardship, by 2 of 3: no money at all
      hope, by 2 of 2: we'll stay for good
    Disputes:
      2.35, mostly over label
        Ann, hardship: no money
        Bo, fear: We had no money at all
        Cy, hardship: no money at all
      2.00, mostly over existence
        Ann, family: My sister kept us going
        Bo marked nothing
        Cy marked nothing
      0.62, mostly over boundary
        Ann, fear: scared the first winter
        Bo, fear: I was scared
        Cy, fear: I was scared the first winter

    """
}
