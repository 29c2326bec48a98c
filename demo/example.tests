import system { FakeLog, FakeStdout }

test "it prints what README.md says" {
  var stdout = FakeStdout.new()
  code = with Console = edit stdout, Log = FakeLog.new() { main() }
  expect code == 0
  expect stdout.out.utf8_lossy() == """
    After slot 1:
      tag 12, slot 1: one of 25 places
      tag 13, slot 1: one of 26 places
    After slot 2:
      tag 12, slot 1: one of 3 places
      tag 12, slot 2: one of 3 places
      tag 13, slot 1: one of 6 places
      tag 13, slot 2: one of 6 places
    After slot 3:
      tag 12, slot 1: at 1235, 805
      tag 12, slot 2: at 1265, 805
      tag 12, slot 3: at 1295, 805
      tag 13, slot 1: at 1235, 805
      tag 13, slot 2: at 1265, 805
      tag 13, slot 3: at 1295, 805

    """
}
