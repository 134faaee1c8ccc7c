import system { FakeLog, FakeStdout }

test "the demo plays to its end, and explains the bridge, the crypt and the ferry" {
  var stdout = FakeStdout.new()
  code = with Console = edit stdout, Log = FakeLog.new() { main() }
  expect code == 0

  printed = stdout.out.utf8_lossy()
  expect printed.contains(`[cross back] at "far bank" is locked for good.`)
  expect printed.contains(`[take the key] at "crypt" is behind that same lock.`)
  expect printed.contains(`[pay the fare] at "ferryman" led out, and nothing leads back.`)
  expect not printed.contains("epilogue")
}
