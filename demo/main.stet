// A checker for a tiny language that moves and borrows the parts of a car. It prints each line of a
// program, and then either what's wrong with it or the state that it leaves.

import movable_parts { PartMap, Refusal, Shape, path_text }

const program = """
  move car.engine.valve
  move car
  borrow_mut car.wheels
  borrow car.wheels.front
  borrow car.radio
  assign car.engine.valve
  release car.wheels
  move car
  release car.radio
  move car
  assign car.engine
  assign car.wheels
  borrow car
  assign car.radio
  borrow car
  """

// Each operation is tagged with its line, which comes back in the refusals that it causes.
data Line { number: Int }
data UnknownVerb { verb: Text }

Line is Shown {
  fn text(self) -> Text { "line {@number}" }
}

fn run(edit parts: PartMap<Line>, statement: Str, line: Line) {
  (verb, place) = statement.cut(' ')
  path = (place else "").split('.').map(name => Text(name))
  match verb {
    "move" => parts.take(path, line)
    "assign" => parts.refill(path)
    "borrow" => parts.lend(path, :shared, line)
    "borrow_mut" => parts.lend(path, :exclusive, line)
    "release" => parts.return_loan(path)
    else => fail UnknownVerb { verb }
  }
}

fn main() {
  engine = Shape.of(["piston", "valve"])
  wheels = Shape.of(["front", "back"])
  car = Shape.nested([("engine", engine), ("wheels", wheels), ("radio", Shape.solid())])
  var parts = PartMap<Line>.new()
  parts.declare("car", car, Line { number: 0 })

  for index, statement in program.lines() {
    line = Line { number: index + 1 }
    Console.print("{line}: {statement}")
    run(edit parts, statement, line) catch Refusal(refusal) {
      Console.print("    error: {refusal}")
      continue
    }

    entries = parts.entries().map(entry => "{path_text(entry.path)} {entry.status}")
    Console.print("    {entries.join(", ")}")
  }
}
