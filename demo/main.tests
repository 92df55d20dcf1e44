import system { FakeLog, FakeStdout }

test "the client gets two answers, hears of the crash, and still has its greeting" {
  var stdout = FakeStdout.new()
  code = with Console = edit stdout, Log = FakeLog.new() { main() }
  expect code == 0
  expect stdout.out.utf8_lossy().lines() == [
    `("answer", 50)`,
    `("answer", 100)`,
    `("the server died", "division_by_zero")`,
    `("still in the mailbox", "hello")`,
    `the client ended: "normal"`,
  ]
}
