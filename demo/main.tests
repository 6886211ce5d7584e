import system { FakeLog, FakeStdout }

// Returns what the demo prints for each of its programs.
fn reports() -> List<Text> {
  var stdout = FakeStdout.new()
  code = with Console = edit stdout, Log = FakeLog.new() { main() }
  expect code == 0
  stdout.out.utf8_lossy().trim().split_text("\n\n").map(report => report + "\n")
}

test "the demo reports each bad line, with the line that caused it" {
  output = reports()[0]
  expect output.lines().filter_map(line => line.strip_prefix("    error: ")) == [
    "can't take car: car.engine.valve was taken (line 1)",
    "can't lend car.wheels.front: car.wheels was lent exclusively (line 3)",
    "can't take car: car.radio was lent (line 5)",
    "can't lend car: car was taken (line 10), and car.radio is still missing",
  ]

  expect output.ends_with("line 15: borrow car\n    car lent(shared)\n")
}

test "the demo follows an if and a loop, and catches a move that fails on the second round" {
  expect reports()[1].lines().filter(line => not line.starts_with("    car")) == [
    "line 1: if",
    "line 2: move car.engine.valve",
    "line 3: else",
    "line 4: move car.engine",
    "end of if",
    "line 5: move car.engine.piston",
    "    error: can't take car.engine.piston: car.engine was taken (line 4), "
      + "and car.engine.piston is still missing, on some branches",
    "line 6: assign car.engine",
    "line 7: loop, round 1",
    "line 8: let spare",
    "line 9: move spare",
    "line 10: move car.radio",
    "end of spare",
    "end of round 1",
    "line 7: loop, round 2",
    "line 8: let spare",
    "line 9: move spare",
    "line 10: move car.radio",
    "    error: can't take car.radio: car.radio was taken (line 10), on some branches",
    "end of spare",
    "end of round 2",
    "line 11: assign car.radio",
  ]

  expect reports()[1].ends_with("    car present\n")
}

test "the demo reports a local variable that's still lent when its block ends" {
  var stdout = FakeStdout.new()
  with Console = edit stdout {
    check_program("{each("if", "loop")}\n  let spare\n  borrow spare")
  }

  expect stdout.out.utf8_lossy().lines().filter_map(line => line.strip_prefix("    error: ")) == [
    "can't remove spare: spare was lent (line 3)",
    "can't join: spare was declared (line 2) on one branch only",
  ]
}

test "the demo checks a second round if the first leaves a part with one more loan" {
  body = ["release", "move", "assign", "borrow", "borrow"].map(verb => Text("  {verb} car.radio"))
  var stdout = FakeStdout.new()
  with Console = edit stdout { check_program("borrow car.radio\nloop\n" + body.join("\n")) }

  output = stdout.out.utf8_lossy()
  (first_round, later) = output.cut_text("line 2: loop, round 2\n")
  expect not first_round.contains("error")
  expect (try later).lines().first_where(line => line.contains("error"))
    == "    error: can't take car.radio: car.radio was lent (line 1)"
}
