import system { FakeLog, FakeStdout }

test "thinning keeps the ferry that dropping evenly loses" {
  var stdout = FakeStdout.new()
  code = with Console = edit stdout, Log = FakeLog.new() { main() }
  expect code == 0
  expect stdout.out.utf8_lossy() == """
    Kept 3000 of 14856 edges.
    The ferry's chance was 100%, and the first street's was 19%.
    The worst error on 391 trial cuts is 50%.

    Traffic out of  original   thinned    evenly
    town 1              10.0      10.0       9.9
    town 2              11.0      11.0       9.9
    town 3               1.0       1.0       0.0

    """
}
