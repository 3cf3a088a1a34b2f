import system { FakeStdout }

test "each message is printed whole, however it was cut up" {
  var stdout = FakeStdout.new()
  with Console = edit stdout { main() }
  expect stdout.out.utf8_lossy() == "hello\ntemperature 21.5\nhumidity 40\ngoodbye\n"
}
