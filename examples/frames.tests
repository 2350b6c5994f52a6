import system { FakeLog, FakeStdout }

test "the example reconciles its two stations" {
  var stdout = FakeStdout.new()
  code = with Console = edit stdout, Log = FakeLog.new() { main() }
  expect code == 0 and stdout.out.utf8_lossy().lines() == ["they now agree: true"]
}
