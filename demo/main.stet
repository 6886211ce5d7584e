// A checker for a tiny language that moves and borrows the parts of a car. It prints each line of a
// program, and then either what's wrong with it or the state that it leaves.

import movable_parts { JoinFailure, Mistake, PartMap, Refusal, Shape, path_text }

const straight_program = """
  move car.engine.valve
  move car
  borrow_mut car.wheels
  borrow car.wheels.front
  borrow car.radio
  assign car.engine.valve
  release car.wheels
  move car
  release car.radio
  move car
  assign car.engine
  assign car.wheels
  borrow car
  assign car.radio
  borrow car
  """

// Each block is indented under its first line.
const branching_program = """
  if
    move car.engine.valve
  else
    move car.engine
  move car.engine.piston
  assign car.engine
  loop
    let spare
    move spare
    move car.radio
  assign car.radio
  """

// Each operation is tagged with its line, which comes back in the refusals that it causes.
data Line { number: Int }
data UnknownVerb { verb: Text }

Line is Shown {
  fn text(self) -> Text { "line {@number}" }
}

fn run(edit parts: PartMap<Line>, statement: Str, line: Line) {
  (verb, place) = statement.cut(' ')
  path = (place else "").split('.').map(name => Text(name))
  match verb {
    "let" => parts.declare(place else "", Shape.solid(), line)
    "move" => parts.take(path, line)
    "assign" => parts.refill(path)
    "borrow" => parts.lend(path, :shared, line)
    "borrow_mut" => parts.lend(path, :exclusive, line)
    "release" => parts.return_loan(path)
    else => fail UnknownVerb { verb }
  }
}

type Statement { line: Line, text: Text, body: List<Statement> }

// Reads the block that starts at `next`, whose lines all begin with `indent`.
fn parse(lines: [Str], edit next: Size, indent: Str) -> List<Statement> {
  var block = List<Statement>()
  while lines.get(next)?.strip_prefix(indent) is some(text) {
    next += 1
    line = Line { number: next }

    // allow(may-not-terminate): each call reads a line before it makes another.
    block.push(Statement { line, text, body: parse(lines, edit next, indent + "  ") })
  }

  block
}

fn check_block(edit parts: PartMap<Line>, block: [Statement]) {
  var locals = List<Text>()
  for index, statement in block {
    match statement.text {
      // allow(may-not-terminate): this goes no deeper than the program's blocks do.
      "if" => check_if(edit parts, statement, block.get(index + 1))
      "else" if index > 0 and block[index - 1].text == "if" => {}
      "loop" => check_loop(edit parts, statement)
      else => check_simple(edit parts, statement, edit locals)
    }
  }

  for name in locals {
    Console.print("end of {name}")
    report(edit parts, (edit map) => map.remove(name))
  }
}

fn check_simple(edit parts: PartMap<Line>, statement: Statement, edit locals: List<Text>) {
  Console.print("{statement.line}: {statement.text}")
  report(edit parts, (edit map) => {
    run(edit map, statement.text, statement.line)
    if statement.text.strip_prefix("let ") is some(name) { locals.push(name) }
  })
}

// Both branches start from the same point. With no `else`, the second does nothing.
fn check_if(edit parts: PartMap<Line>, statement: Statement, following: read Statement?) {
  start = parts.save()
  Console.print("{statement.line}: if")
  check_block(edit parts, statement.body)
  first_branch = parts.save()
  parts.go_back(start)
  if following is some(otherwise) and otherwise.text == "else" {
    Console.print("{otherwise.line}: else")
    check_block(edit parts, otherwise.body)
  }

  Console.print("end of if")
  report(edit parts, (edit map) => { map.join(first_branch) })
  parts.discard(start)
  parts.discard(first_branch)
}

// The body may run any number of times, so it's checked until a join finds nothing new.
fn check_loop(edit parts: PartMap<Line>, statement: Statement) {
  var round = 0, has_changed = true
  while has_changed {
    round += 1
    start = parts.save()
    Console.print("{statement.line}: loop, round {round}")
    check_block(edit parts, statement.body)
    Console.print("end of round {round}")
    has_changed = false  // A join that fails ends the loop too.
    report(edit parts, (edit map) => { has_changed = map.join(start) })
    parts.discard(start)
  }
}

// Makes a change, and prints either what's wrong with it or the state that it leaves.
fn report(
  edit parts: PartMap<Line>,
  change: fn(edit PartMap<Line>) fails Refusal<Line> | JoinFailure<Line> | Mistake | UnknownVerb,
) {
  change(edit parts) catch e {
    match e {
      Refusal(refusal) => return Console.print("    error: {refusal}")
      JoinFailure(failure) => return Console.print("    error: {failure}")
      else => fail e
    }
  }

  entries = parts.entries().map(entry => "{path_text(entry.path)} {entry.status}")
  Console.print("    {entries.join(", ")}")
}

fn check_program(program: Str) {
  engine = Shape.of(["piston", "valve"])
  wheels = Shape.of(["front", "back"])
  car = Shape.nested([("engine", engine), ("wheels", wheels), ("radio", Shape.solid())])
  var parts = PartMap<Line>.new(), next: Size = 0
  parts.declare("car", car, Line { number: 0 })
  check_block(edit parts, parse(program.lines(), edit next, ""))
}

fn main() {
  check_program(straight_program)
  Console.print("")
  check_program(branching_program)
}
