import system { FakeLog, FakeStdout }

test "the example prints what the README says" {
  var stdout = FakeStdout.new()
  code = with Console = edit stdout, Log = FakeLog.new() { main() }
  expect code == 0
  expect stdout.out.utf8_lossy().lines()
    == ["north lacks 2 records", "south lacks 3 records", "they now agree: true"]
}
