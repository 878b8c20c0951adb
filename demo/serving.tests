import system { FakeStdout }

test "the example drops its least urgent job, and serves the others in order" {
  var stdout = FakeStdout.new()
  with Console = edit stdout { main() }
  expect stdout.out.utf8_lossy().lines() == ["dropped cleanup", "1 backup", "5 alert"]
}
