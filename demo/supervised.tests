import system { FakeLog, FakeStdout }

test "restarts leave no helpers behind, and closing the inbox ends everything" {
  var stdout = FakeStdout.new()
  code = with Console = edit stdout, Log = FakeLog.new() { main() }
  expect code == 0
  expect stdout.out.utf8_lossy().lines() == ["5 alive", "5 alive", "5 alive", "0 alive"]
}
