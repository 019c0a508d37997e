import system { FakeLog, FakeStdout }

test "the demo reports on both locks under each setting" {
  set_time_limit(120s)
  var stdout = FakeStdout.new()
  code = with Console = edit stdout, Log = FakeLog.new() { main() }
  expect code == 0

  output = stdout.out.utf8_lossy()
  expect output.count("\ncounter ") == 4 and output.count("\njournal ") == 4
}
