import system { FakeLog, FakeStdout }

test "the demo shows padding and eviction" {
  var stdout = FakeStdout.new()
  code = with Console = edit stdout, Log = FakeLog.new() { main() }
  expect code == 0
  expect stdout.out.utf8_lossy() == """
    Only episode 0 has finished, so only its end is padded:
      0: episode 0 [0, 100, 200] mask [0, 1, 1]
      1: episode 0 [100, 200, 300] mask [1, 1, 1]
      2: episode 0 [200, 300, 0] mask [1, 1, 0]
      3: episode 1 [0, 900, 800] mask [0, 1, 1]
      4: episode 1 [900, 800, 700] mask [1, 1, 1]
    A seventh step evicts the 100, and the cut isn't padded:
      0: episode 0 [200, 300, 0] mask [1, 1, 0]
      1: episode 1 [0, 900, 800] mask [0, 1, 1]
      2: episode 1 [900, 800, 700] mask [1, 1, 1]
      3: episode 1 [800, 700, 600] mask [1, 1, 1]
    The old window 0 is evicted: true

    """
}
