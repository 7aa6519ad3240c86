import system { FakeLog, FakeStdout }

test "the charts show the shoal in the middle of the channel, and take no hole for a depth" {
  var stdout = FakeStdout.new()
  code = with Console = edit stdout, Log = FakeLog.new() { main() }
  expect code == 0
  expect stdout.out.utf8_lossy() == """
    Corrected soundings:
      500  690  910  930    -    -
      510  690  920  940    -    -
        -  710  930  580  760  550
      540  730  940    -  780  610
    Least depths:
      500  910    -
      540  580  550
    Mean depths:
      597  925    -
      660  816  675
    5 soundings are under 6 m.
    81 bytes of code made 310 reads and 156 writes.

    """
}
