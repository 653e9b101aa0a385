import system { FakeLog, FakeStdout }

test "the ladder learns to go straight to a reinstall" {
  var stdout = FakeStdout.new()
  code = with Console = edit stdout, Log = FakeLog.new() { main() }
  expect code == 0
  expect stdout.out.utf8_lossy()
    .contains("Day 1: reconnect, restart, reinstall\nDay 30: reinstall\n")
}
