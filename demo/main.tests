import system { FakeLog, FakeStdout }

test "the demo finds its delay of 7.3 seconds and its memory of 2" {
  set_time_limit(120s)
  var stdout = FakeStdout.new()
  code = with Console = edit stdout, Log = FakeLog.new() { main() }
  expect code == 0
  expect stdout.out.utf8_lossy().lines().last_items(2).join("\n")
    == "The outlet follows by 7.04s, give or take 640ms.\nThe inlet forgets its past in 2.1s."
}
