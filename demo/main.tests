import system { FakeLog, FakeStdout }

test "the demo finds a customer's days, before and after one is deleted" {
  var stdout = FakeStdout.new()
  code = with Console = edit stdout, Log = FakeLog.new() { main() }
  days = stdout.out.utf8_lossy()
    .lines()
    .filter_map(line => line.cut_text("found on days ").1.map(rest => "{rest}"))
  expect code == 0
  expect days == [`["202", "209", "216"]`, "[]", `["202", "216"]`, `["202", "209", "216"]`]
}
