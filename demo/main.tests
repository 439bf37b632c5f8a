import system { FakeLog, FakeStdout }

test "the demo finds the best cables and repairs" {
  var stdout = FakeStdout.new()
  code = with Console = edit stdout, Log = FakeLog.new() { main() }
  expect code == 0
  expect stdout.out.utf8_lossy() == """
    Cables worth 19:
      Frome to Wells, from Acme
      Bath to Frome, from Zenith
      Wells to Street, from Zenith
    Certificate: [9, 8, 7, 2, 4] = [7, 6, 7, 2, 4] + [2, 2, 0, 0, 0]
    The checker confirms it.
    It refuses a plan worth 15: the first rule allows a set that's heavier by its part of the weights.
    Repairs worth 170: fence, boiler, gutter

    """
}
