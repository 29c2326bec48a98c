import system { FakeLog, FakeStdout }

test "the new animal has a clean track once the sale is entered" {
  var stdout = FakeStdout.new()
  code = with Console = edit stdout, Log = FakeLog.new() { main() }
  expect code == 0
  expect stdout.out.utf8_lossy() == """
    Look again at slots 0 to 48.
    The track now starts in slot 21, and has 0 conflicts.

    """
}
