import system { FakeLog, FakeStdout }

test "the muster and the stray are resolved once their limits are entered" {
  var stdout = FakeStdout.new()
  code = with Console = edit stdout, Log = FakeLog.new() { main() }
  expect code == 0
  expect stdout.out.utf8_lossy() == """
    With the usual limits:
      tag 00 ......?.........xxxxxxxxxxxxxxxxx.?.?..?...?.....
      tag 16 ......?..?......xxxxxxxxxxxxxxxxoxxxxxxxxxxxxxxxo
    After the muster is entered, look again at slots 16 to 32:
      tag 00 ......?..............??.?.........?.?..?...?.....
      tag 16 ......?..?......xxxxxxxxxxxxxxxxoxxxxxxxxxxxxxxxo
    After the stray is given the whole map, look again at slots 0 to 48:
      tag 00 ......?..............??.?.........?.?..?...?.....
      tag 16 ......?..?...............?....?........?....?....

    """
}
