import system { FakeLog, FakeStdout }

test "the example reconciles its two stations" {
  var stdout = FakeStdout.new()
  code = with Console = edit stdout, Log = FakeLog.new() { main() }
  expect code == 0
  expect stdout.out.utf8_lossy().lines()
    == ["north lacks 2 records", "south lacks 3 records", "they now agree: true"]
}
