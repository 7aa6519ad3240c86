import system { FakeLog, FakeStdout }

test "the chart shows the shoal in the middle of the channel" {
  var stdout = FakeStdout.new()
  code = with Console = edit stdout, Log = FakeLog.new() { main() }
  expect code == 0
  expect stdout.out.utf8_lossy() == """
    Corrected soundings:
      500  690  910  930  740  520
      510  690  920  940  750  530
      520  710  930  580  760  550
      540  730  940  960  780  610
    Least depths:
      500  910  520
      520  580  550
    8 soundings are under 6 m.
    68 bytes of code made 157 reads and 92 writes.

    """
}
