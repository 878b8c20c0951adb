import system { FakeStdout }

test "the example doubles its queue twice, and the first job's handle still works" {
  var stdout = FakeStdout.new()
  with Console = edit stdout { main() }
  expect stdout.out.utf8_lossy().lines()
    == ["grew from 1 to 2", "grew from 2 to 4", "1 backup", "5 alert", "5 invoice"]
}
