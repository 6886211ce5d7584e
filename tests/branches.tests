// Follows branches, loops and scopes, as a checker would.

import movable_parts { Mistake, Operation, PartMap, Refusal, Shape, path_text }

fn car() -> Shape {
  Shape.nested([("engine", Shape.of(["piston", "valve"])), ("radio", Shape.solid())])
}

fn garage() -> PartMap<Text> {
  var parts = PartMap<Text>.new()
  parts.declare("car", car(), "L1")
  parts
}

fn at(dotted: Str) -> List<Text> { dotted.split('.').map(name => Text(name)) }

// Returns the message that a call fails with.
fn outcome<R, E: Shown>(call: fn() -> R fails E) -> Text {
  _ = call() catch e { return "{e}" }
  "ok"
}

fn listing(parts: PartMap<Text>) -> Text {
  parts.entries().map(entry => "{path_text(entry.path)} {entry.status}").join(", ")
}

fn holders(parts: PartMap<Text>) -> List<Int> { parts.holds().map(hold => hold.number) }

test "going back restores values, takes and loans, and a later point stays usable" {
  var parts = garage()
  expect parts.lend(at("car.radio"), :shared, "L2") == 2
  expect parts.save() == 1
  parts.return_loan(at("car.radio"))
  parts.take(at("car"), "L3")
  parts.declare("tmp", Shape.solid(), "L4")
  expect parts.save() == 2

  parts.go_back(1)
  expect listing(parts) == "car.engine present, car.radio lent(shared)"
  expect parts.lend(at("car.engine"), :exclusive, "L5") == 5
  parts.go_back(2)
  expect listing(parts) == "car taken, tmp present" and holders(parts) == [3]
  parts.go_back(1)
  expect holders(parts) == [2]
}

test "one name can be two values, and a point's number is never used again" {
  var parts = garage()
  expect parts.save() == 1
  parts.remove("car")
  parts.declare("car", car(), "L2")
  parts.go_back(1)
  expect parts.declare("car", car(), "L3") fails Refusal { cause: Operation { number: 1, .. }, .. }

  parts.discard(1)
  expect outcome(() => parts.go_back(1)) == "there's no saved point 1"
  expect outcome(() => parts.discard(1)) == "there's no saved point 1"
  expect parts.save() == 2
}

test "a point that was never saved is a mistake" {
  var parts = garage()
  expect parts.save() == 1
  number = each(Int.min_value(), -1, 0, 2, Int.max_value())
  expect parts.go_back(number) fails Mistake.unknown_point(number)
  expect parts.discard(number) fails Mistake.unknown_point(number)
}

test "a copy of a map has its own points" {
  var parts = garage()
  start = parts.save()
  parts.remove("car")
  var other = copy parts
  parts.discard(start)
  other.go_back(start)
  expect listing(other) == "car present" and listing(parts) == ""
}
