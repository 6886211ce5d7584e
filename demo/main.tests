import system { FakeLog, FakeStdout }

test "the demo reports each bad line, with the line that caused it" {
  var stdout = FakeStdout.new()
  code = with Console = edit stdout, Log = FakeLog.new() { main() }
  expect code == 0
  output = stdout.out.utf8_lossy()
  expect output.lines().filter_map(line => line.strip_prefix("    error: ")) == [
    "can't take car: car.engine.valve was taken (line 1)",
    "can't lend car.wheels.front: car.wheels was lent exclusively (line 3)",
    "can't take car: car.radio was lent (line 5)",
    "can't lend car: car was taken (line 10), and car.radio is still missing",
  ]

  expect output.ends_with("line 15: borrow car\n    car lent(shared)\n")
}
