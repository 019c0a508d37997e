import system { FakeLog, FakeStdout }

test "the demo reports on both locks under each setting, and then on a crowded machine" {
  set_time_limit(120s)
  var stdout = FakeStdout.new()
  code = with Console = edit stdout, Log = FakeLog.new() { main() }
  expect code == 0

  output = stdout.out.utf8_lossy()
  expect output.count("\ncounter ") == 6 and output.count("\njournal ") == 4
  expect output.contains("\n11,431,400 cycles elapsed")
    and output.contains("\n6,100,700 cycles elapsed")
}
