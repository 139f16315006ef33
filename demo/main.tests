import system { FakeLog, FakeStdout }

test "the probe has to evict, survives its resets, and ends up empty" {
  var stdout = FakeStdout.new()
  code = with Console = edit stdout, Log = FakeLog.new() { main() }
  expect code == 0

  output = stdout.out.utf8_lossy()
  expect output.trim().lines().last()?.words().list()
      is some([hour, _, _, evicted, _, held, resets])
    and hour == "168"
    and evicted != "0"
    and held == "0"
    and resets != "0"
}
