import system { FakeStdout }

test "the demo tells what happens to each job" {
  var stdout = FakeStdout.new()
  with Console = edit stdout { main() }
  expect stdout.out.utf8_lossy().lines() == [
    "queued invoice",
    "queued receipt",
    "no room for newsletter",
    "queued alert, and dropped cleanup",
    "cleanup had already gone",
    "backup: 60 min, now 1",
    "running backup",
    "least urgent: receipt",
    "left over: alert, due in 5 min",
    "left over: invoice, due in 30 min",
    "left over: receipt, due in 30 min",
  ]
}
