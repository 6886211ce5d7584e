// Runs every call on values that are very wide, very deep or very many, and prints the times.

import movable_parts { PartMap, Refusal, Shape }
import /tests/names { numbered }

const width = 200_000
const depth = 5_000
const greatest_depth = 100_000  // README.md promises this much.

fn insist(fact: Bool, what: Str) {
  if not fact { panic("expected that {what}") }
}

fn wide_value() {
  names = numbered(width)
  var parts = PartMap<Int>.new()
  parts.declare("wall", Shape.of(names), 0)
  parts.take(["wall"], 0)
  for name in names {
    insist(parts.why_not_take(["wall"]) is not none, "the wall is still incomplete")
    parts.refill(["wall", name])
    parts.lend(["wall", name], :shared, 1)
  }

  insist(parts.entries().size == 1 and parts.holds().size == width, "every part is lent")
  for name in names {
    insist(parts.why_not_lend(["wall"], :shared) is none, "the wall can be shared")
    parts.return_loan(["wall", name])
  }

  for name in names { parts.take(["wall", name], 2) }
  insist(parts.status(["wall"]) is :taken, "every part is taken")
  parts.refill(["wall"])
  parts.take(["wall"], 3)
}

// Each level has two parts of the same shape, so there are 2^depth smallest parts.
fn deep_value() {
  var shape = Shape.solid(), path: List<Text> = ["tree"], parts = PartMap<Int>.new()
  for _ in 0..depth {
    shape = Shape.nested([("left", shape), ("right", shape)])
    path.push("left")
  }

  parts.declare("tree", shape, 0)
  parts.take(path, 1)
  insist(parts.why_not_take(["tree"])?.held == path, "the deepest part is in the way")
  parts.refill(path)
  parts.take(["tree"], 2)
  parts.refill(path)
  parts.lend(path, :exclusive, 3)
  insist(parts.status(["tree"]) is :mixed and parts.holds().size == 2, "two things hold the tree")
  insist(parts.entries().size == depth + 1, "one path is expanded")
  parts.return_loan(path)
  parts.refill(["tree"])
  insist(parts.status(["tree"]) is :present, "the tree is whole")
}

fn many_values() {
  names = numbered(width)
  pair = Shape.of(["x", "y"])
  var parts = PartMap<Int>.new()
  for name in names {
    parts.declare(name, pair, 0)
    parts.take([name, "x"], 1)
  }

  insist(parts.entries().size == 2 * width, "every value is expanded")
  for name in names { parts.refill([name]) }
  insist(parts.entries().size == width, "every value is folded")
}

// Returning the oldest loan first is the slowest order.
fn many_loans() {
  var parts = PartMap<Int>.new()
  parts.declare("book", Shape.solid(), 0)
  loans = List.filled_by(width / 10, reader => parts.lend(["book"], :shared, reader))
  for loan in loans { parts.return_loan(["book"], loan) }
  parts.take(["book"], 0)
}

// One branch takes the whole, and the other takes some of its parts.
fn join_whole_with_parts(shape: Shape, paths: [List<Text>]) {
  var parts = PartMap<Int>.new()
  parts.declare("value", shape, 0)
  start = parts.save()
  parts.take(["value"], 1)
  first_branch = parts.save()
  parts.go_back(start)
  for path in paths { parts.take([Text("value")] + path, 2) }
  insist(parts.join(first_branch), "the other parts are now maybe taken")
  insist(parts.status(["value"]) is :mixed and parts.holds().size == 1, "the older take holds all")
  insist(not parts.join(parts.save()), "joining the same state changes nothing")
  insist(parts.join(start), "nothing was missing at the start")
  insist(parts.why_not_take(["value"])?.held == ["value"], "the take is whole again")
  parts.remove("value")
}

fn wide_join() {
  names = numbered(width)
  join_whole_with_parts(Shape.of(names), names[..width / 2].map(name => List.filled(1, name)))
}

fn deepest_shape() -> Shape {
  var shape = Shape.solid()
  for _ in 0..greatest_depth { shape = Shape.nested([("left", shape), ("right", shape)]) }
  shape
}

fn deep_join() {
  join_whole_with_parts(deepest_shape(), [List<Text>.filled(greatest_depth, "left")])
}

fn many_values_join() {
  names = numbered(width)
  var parts = PartMap<Int>.new()
  for name in names { parts.declare(name, Shape.solid(), 0) }
  start = parts.save()
  for name in names { parts.lend([name], :shared, 1) }
  first_branch = parts.save()
  parts.go_back(start)
  for name in names { parts.lend([name], :shared, 2) }
  insist(not parts.join(first_branch), "every value was lent already")
  insist(parts.holds().size == 2 * width, "both branches' loans are out")
  parts.go_back(start)
  parts.remove(names[0])
  insist(parts.entries().map(entry => entry.path[0]) == names[1..], "the others keep their order")
}

// One branch upgrades loans of some of a value's parts, and the other leaves them shared.
fn upgrade_parts(shape: Shape, inner_paths: [List<Text>]) {
  paths = inner_paths.map(inner => [Text("value")] + inner)
  var parts = PartMap<Int>.new()
  parts.declare("value", shape, 0)
  loans = paths.map(path => parts.lend(path, :shared, 1))
  parts.lend(["value"], :shared, 2)
  for path in paths {
    insist(not try_upgrade(edit parts, ["value"]), "the parts' loans are in the way")
    insist(not try_upgrade(edit parts, path), "the whole's loan is in the way")
  }

  parts.return_loan(["value"])
  start = parts.save()
  for path in paths { parts.upgrade(path) }
  insist(parts.join(start), "the parts are now lent exclusively")
  for index, path in paths {
    insist(parts.return_loan(path, loans[index]).action == :lend(:exclusive), "it was upgraded")
  }

  insist(parts.holds().is_empty(), "each loan was out just once")
}

fn try_upgrade(edit parts: PartMap<Int>, path: [Text]) -> Bool {
  parts.upgrade(path) catch Refusal(_) { return false }
  true
}

fn wide_upgrades() {
  names = numbered(width)
  upgrade_parts(Shape.of(names), names.map(name => List.filled(1, name)))
}

fn deep_upgrade() {
  upgrade_parts(deepest_shape(), [List<Text>.filled(greatest_depth, "left")])
}

fn timed<E>(title: Str, work: fn() fails E) fails E {
  start = Clock.monotonic()
  work()
  Console.print("{title}: {Clock.monotonic() - start}")
}

fn main() {
  timed("a value with {width} parts", wide_value)
  timed("a value {depth} levels deep", deep_value)
  timed("{width} values", many_values)
  timed("{width / 10} loans of one part", many_loans)
  timed("joins of a value with {width} parts", wide_join)
  timed("joins of a value {greatest_depth} levels deep", deep_join)
  timed("a join of {width} values", many_values_join)
  timed("upgrades of {width} parts", wide_upgrades)
  timed("an upgrade {greatest_depth} levels deep", deep_upgrade)
}
