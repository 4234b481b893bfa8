import system { FakeLog, FakeStdout }

test "the glitter waits until the song shows which verse it's in" {
  var stdout = FakeStdout.new()
  code = with Console = edit stdout, Log = FakeLog.new() { main() }
  expect code == 0

  output = stdout.out.utf8_lossy()
  expect output.lines().filter(line => line.contains("GO") or line.contains("skipped")) == [
    "star      4 following 1.00  GO spotlight, blue wash in 7.2s",
    "when     33 following 0.99  skipped blue wash, GO glitter (2.8s late), sunset in 1.2s",
    "sun      36 following 1.00  GO sunset",
    "sun      36 following 1.00  GO sunset",
  ]
}
