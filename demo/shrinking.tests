import system { FakeStdout }

test "the example keeps its best two jobs, and gets the other back" {
  var stdout = FakeStdout.new()
  with Console = edit stdout { main() }
  expect stdout.out.utf8_lossy().lines()
    == ["no room for cleanup", "backup has a new handle", "5 alert", "60 backup"]
}
