import system { FakeStdout }

test "the example expires one job and ages another" {
  var stdout = FakeStdout.new()
  with Console = edit stdout { main() }
  expect stdout.out.utf8_lossy().lines()
    == ["expired alert", "1 removed, 1 aged", "invoice expires soon", "10 backup", "30 invoice"]
}
