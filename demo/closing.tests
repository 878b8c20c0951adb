import system { FakeStdout }

test "the example closes each connection at once, and dropping the queue closes none again" {
  var stdout = FakeStdout.new()
  with Console = edit stdout { main() }
  expect stdout.out.utf8_lossy().lines() == [
    "turning away 1",
    "closed 1",
    "turning away 2",
    "closed 2",
    "turning away 3",
    "closed 3",
    "0 waiting",
  ]
}
