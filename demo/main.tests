import system { FakeLog, FakeStdout }

test "no certain report is wrong, and the herd usually puts the true cell first" {
  var stdout = FakeStdout.new()
  code = with Console = edit stdout, Log = FakeLog.new() { main() }
  expect code == 0
  expect stdout.out.utf8_lossy() == """
    28800 messages, of 13.25 bits on average
    As each report arrived:
      certain   17345, of which 0 wrong
      doubtful  5734, of which 5588 have the true cell first
      other     0
    Revisited at the end of the day:
      certain   19945, of which 0 wrong
      doubtful  3134, of which 2996 have the true cell first
      other     0

    """
}
