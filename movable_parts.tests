// A map with one value, whose operations are tagged with line numbers.
fn garage() -> PartMap<Int> {
  engine = Shape.of(["piston", "valve"])
  wheels = Shape.of(["front", "back"])
  car = Shape.nested([("engine", engine), ("wheels", wheels), ("radio", Shape.solid())])
  var parts = PartMap<Int>.new()
  parts.declare("car", car, 10)
  parts
}

fn at(dotted: Str) -> List<Text> { dotted.split('.').map(name => Text(name)) }

// Returns the message that a call fails with.
fn outcome<E: Shown>(call: fn() fails E) -> Text {
  call() catch e { return "{e}" }
  "ok"
}

test "a missing part blocks its ancestors and descendants, but not its siblings" {
  var parts = garage()
  parts.take(at("car.engine"), 20)
  expect outcome(() => parts.take(at("car"), 30)) == "can't take car: car.engine was taken (20)"
  expect outcome(() => parts.take(at("car.engine.valve"), 30))
    == "can't take car.engine.valve: car.engine was taken (20)"

  parts.take(at("car.radio"), 30)
}

test "a refusal holds the earlier operation" {
  var parts = garage()
  parts.take(at("car.radio"), 20)
  expect parts.take(at("car"), 30) fails Refusal {
    action: :take,
    path: ["car"],
    cause: Operation { number: 2, action: :take, path: ["car", "radio"], tag: 20 },
    held: ["car", "radio"],
    is_maybe_taken: false,
  }
}

test "a whole that was taken is usable once each of its parts is refilled" {
  var parts = garage()
  parts.take(at("car"), 20)
  for path in ["car.engine.piston", "car.wheels", "car.radio"] { parts.refill(at(path)) }
  expect outcome(() => parts.take(at("car"), 30))
    == "can't take car: car was taken (20), and car.engine.valve is still missing"

  parts.refill(at("car.engine.valve"))
  expect parts.taken.is_empty()
  parts.take(at("car"), 30)
}

test "refilling a whole refills whichever parts were missing" {
  var parts = garage()
  parts.take(at("car.engine.valve"), 20)
  parts.take(at("car.wheels"), 30)
  parts.refill(at("car"))
  parts.take(at("car"), 40)
}

test "a take that has been undone isn't blamed" {
  var parts = garage()
  parts.take(at("car"), 20)
  parts.refill(at("car.radio"))
  parts.take(at("car.radio"), 30)
  expect parts.take(at("car.radio"), 40) fails Refusal { cause: Operation { tag: 30, .. }, .. }
  expect parts.take(at("car.wheels"), 40) fails Refusal { cause: Operation { tag: 20, .. }, .. }
}

test "a name can't be declared twice" {
  var parts = garage()
  expect outcome(() => parts.declare("car", Shape.solid(), 20))
    == "can't declare car: car was declared (10)"

  expect parts.has(at("car.radio"))
}

test "a request that makes no sense is a mistake" {
  var parts = garage()
  expect outcome(() => parts.take([], 20)) == "a path has to start with the name of a value"
  expect outcome(() => parts.take(at("van"), 20)) == "van isn't a declared value or part"
  expect parts.refill(at("car.radio.dial")) fails Mistake.unknown_path(["car", "radio", "dial"])
  expect outcome(() => parts.refill(at("car"))) == "can't refill car: nothing in it is missing"
}

test "every call says which path is unknown, even below a part that's held" {
  var parts = garage()
  parts.take(at("car.radio"), 20)
  loan = parts.lend(at("car.engine"), :exclusive, 30)
  path = at(each("van", "radio", "car.radio.dial", "car.engine.belt"))
  expect not parts.has(path)
  expect parts.take(path, 40) fails Mistake.unknown_path(path)
  expect parts.refill(path) fails Mistake.unknown_path(path)
  expect parts.lend(path, :shared, 40) fails Mistake.unknown_path(path)
  expect parts.return_loan(path, loan) fails Mistake.unknown_path(path)
  expect parts.why_not_take(path) fails Mistake.unknown_path(path)
  expect parts.why_not_lend(path, :shared) fails Mistake.unknown_path(path)
  expect parts.status(path) fails Mistake.unknown_path(path)
  expect parts.entries(path) fails Mistake.unknown_path(path)
  expect parts.holds(path) fails Mistake.unknown_path(path)
}

data Span { line: Int, column: Int }

test "a tag can be a type of the caller's, and a copy of a map goes its own way" {
  var parts = PartMap<Span>.new()
  parts.declare("file", Shape.solid(), Span { line: 1, column: 5 })
  var branch = copy parts
  branch.take(["file"], Span { line: 2, column: 9 })
  parts.take(["file"], Span { line: 4, column: 9 })
  expect branch.take(["file"], Span { line: 3, column: 1 }) fails Refusal {
    cause: Operation { tag: Span { line: 2, .. }, .. },
    ..,
  }
}

test "different paths never print alike" {
  expect path_text(["car", "front wheel"]) == "car.front wheel"
  expect path_text(["car", "M3.5"]) == `car."M3.5"`
  expect path_text(["car", ""]) == `car.""`
  expect path_text([`"a`, `b\"`]) == `"\"a"."b\\\""`
}

test "no two short paths of awkward names print alike" {
  letters: List<Text> = ["", "a", ".", `"`, `\`]
  names = Set.of(letters.flat_map(first => letters.map(second => first + second))).keys()
  var paths: List<List<Text>> = [[]], longest = copy paths
  for _ in 0..3 {
    longest = longest.flat_map(path => names.map(name => path + [name]))
    paths.extend(longest)
  }

  expect Set.of(paths.map(path => path_text(path))).size == paths.size
}

test "a whole can't be taken or refilled while a part is lent" {
  var parts = garage()
  parts.lend(at("car.engine.valve"), each(Mode.all), 20)
  expect parts.take(at("car"), 30) fails Refusal { cause: Operation { tag: 20, .. }, .. }
  parts.take(at("car.radio"), 30)
  expect parts.refill(at("car")) fails Refusal { cause: Operation { tag: 20, .. }, .. }
  parts.refill(at("car.radio"))
  parts.return_loan(at("car.engine.valve"))
  expect parts.shared.is_empty() and parts.exclusive.is_empty()
  parts.take(at("car"), 40)
}

test "loans overlap only if both are shared" {
  (first, second) = (each(Mode.all), each(Mode.all))
  var parts = garage()
  parts.lend(at("car.engine"), first, 20)
  parts.lend(at("car.radio"), second, 30)
  refusal = parts.why_not_lend(at(each("car.engine", "car.engine.valve")), second)
  expect refusal?.cause.tag == if first is :shared and second is :shared { none } else { 20 }
}

test "a missing part can't be lent" {
  var parts = garage()
  parts.take(at("car.wheels.back"), 20)
  expect outcome(() => parts.lend(at("car.wheels"), :exclusive, 30))
    == "can't lend car.wheels exclusively: car.wheels.back was taken (20)"

  expect outcome(() => parts.lend(at("car"), :shared, 30))
    == "can't lend car: car.wheels.back was taken (20)"
}

test "an exclusive loan is named before a shared one, and a loan before a take" {
  var parts = garage()
  (car, engine, wheels, radio) = (at("car"), at("car.engine"), at("car.wheels"), at("car.radio"))

  // The order of causes mustn't depend on which came first.
  for tag in each([20, 30, 40], [40, 30, 20], [30, 40, 20]) {
    match tag {
      20 => parts.take(engine, tag)
      30 => parts.lend(wheels, :shared, tag)
      else => parts.lend(radio, :exclusive, tag)
    }
  }

  expect parts.why_not_take(car)?.cause.tag == 40
  expect outcome(() => parts.refill(car)) == "can't refill car: car.radio was lent exclusively (40)"
  parts.return_loan(radio)
  expect parts.why_not_take(car)?.cause.tag == 30
  expect parts.why_not_lend(car, :shared)?.cause.tag == 20
  parts.return_loan(wheels)
  expect parts.why_not_take(car)?.cause.tag == 20
}

test "among shared loans, the oldest on the outermost ancestor is named" {
  var parts = garage()
  for line, path in ["car.engine.valve", "car.engine", "car", "car"] {
    parts.lend(at(path), :shared, line)
  }

  expect parts.why_not_take(at(each("car", "car.engine", "car.engine.valve")))?.cause.tag == 2
}

test "a take that's partly refilled ranks by the parts that it still holds" {
  var parts = garage()
  parts.take(at("car"), 20)
  parts.refill(at("car.engine"))
  parts.take(at("car.engine"), 30)
  parts.refill(at("car.radio"))
  refusal = try parts.why_not_take(at("car"))
  expect [(20, at("car.wheels")), (30, at("car.engine"))].has((refusal.cause.tag, refusal.held))
}

test "shared loans of one part are returned newest first, or by number" {
  var parts = garage()
  radio = at("car.radio")
  first = parts.lend(radio, :shared, 20)
  for line in [30, 40] { parts.lend(radio, :shared, line) }
  expect parts.return_loan(radio, first).tag == 20
  expect outcome(() => parts.return_loan(radio, first))
    == "can't return car.radio: it has no loan 2"
  expect parts.return_loan(radio).tag == 40
  expect parts.why_not_take(radio)?.cause.tag == 30
  expect parts.return_loan(radio).tag == 30
  expect outcome(() => parts.return_loan(radio)) == "can't return car.radio: nothing in it is lent"
}

test "a wrong number doesn't end a path's only loan, and doesn't blame it" {
  var parts = garage()
  radio = at("car.radio")
  loan = parts.lend(radio, each(Mode.all), 20)
  sibling_loan = parts.lend(at("car.engine"), :shared, 30)
  wrong = each(sibling_loan, 1, 0, -1, Int.max_value())
  expect parts.return_loan(radio, wrong) fails Mistake.unknown_loan(radio, wrong)
  expect parts.return_loan(radio, loan).tag == 20
  expect parts.return_loan(radio, loan) fails Mistake.nothing_lent(radio)
}

test "a number is never used again, and only what succeeds gets one" {
  var parts = garage()
  radio = at("car.radio")
  expect parts.lend(radio, :exclusive, 20) == 2
  expect parts.take(radio, 30) fails Refusal { .. }
  expect parts.declare("car", Shape.solid(), 30) fails Refusal { .. }
  parts.return_loan(radio)
  parts.take(radio, 40)
  parts.refill(radio)
  parts.declare("van", Shape.solid(), 50)
  expect parts.lend(radio, :exclusive, 60) == 5
  expect parts.return_loan(radio, 2) fails Mistake.unknown_loan(radio, 2)
}

test "a loan is returned by the path that it was made on" {
  var parts = garage()
  parts.lend(at("car.engine"), :exclusive, 20)
  expect outcome(() => parts.return_loan(at("car.engine.valve")))
    == "can't return car.engine.valve: car.engine was lent exclusively (20)"

  expect parts.return_loan(at("car")) fails Refusal { cause: Operation { tag: 20, .. }, .. }
  parts.take(at("car.radio"), 30)
  expect outcome(() => parts.return_loan(at("car.radio")))
    == "can't return car.radio: nothing in it is lent"
}

test "a return isn't blamed on a take, since refilling wouldn't help" {
  var parts = garage()
  parts.take(at("car.radio"), 20)
  expect outcome(() => parts.return_loan(at("car"))) == "can't return car: nothing in it is lent"
}

test "a return by number isn't blamed on someone else's loan" {
  var parts = garage()
  mine = parts.lend(at("car.radio"), :shared, 20)
  parts.lend(at("car.engine"), :exclusive, 30)
  expect outcome(() => parts.return_loan(at("car"), mine))
    == "can't return car: car.radio was lent (20)"

  parts.return_loan(at("car.radio"), mine)
  expect parts.return_loan(at("car"), mine) fails Mistake.unknown_loan(["car"], mine)
}

fn listed(parts: PartMap<Int>) -> Text {
  parts.entries().map(entry => "{path_text(entry.path)}={entry.status}").join(" ")
}

test "a value is expanded only where its parts differ, and folds when they agree" {
  var parts = garage()
  expect listed(parts) == "car=present"
  parts.take(at("car.engine.valve"), 20)
  expect listed(parts)
    == "car.engine.piston=present car.engine.valve=taken car.wheels=present car.radio=present"

  parts.take(at("car.engine.piston"), 30)
  expect listed(parts) == "car.engine=taken car.wheels=present car.radio=present"
  expect parts.status(at("car")) == :mixed and parts.status(at("car.engine")) == :taken
  parts.refill(at("car.engine"))
  expect listed(parts) == "car=present"
}

test "parts that are listed as one keep their own causes" {
  var parts = garage()
  parts.lend(at("car.wheels.back"), :exclusive, 20)
  parts.lend(at("car.wheels.front"), :exclusive, 30)
  wheels = at("car.wheels")
  expect parts.entries(wheels) == [Entry { path: wheels, status: :lent(:exclusive) }]
  expect parts.why_not_take(at("car.wheels.front"))?.cause.tag == 30
  expect parts.holds(wheels).map(hold => hold.tag) == [20, 30]
}

test "a take that still holds several parts is reported once" {
  var parts = garage()
  parts.take(at("car"), 20)
  parts.refill(at("car.engine.valve"))
  parts.lend(at("car.engine.valve"), :shared, 30)
  expect parts.holds().map(hold => hold.tag) == [20, 30]
  expect parts.holds(at("car.wheels.back")).map(hold => hold.tag) == [20]
}

test "values are never folded into each other" {
  var parts = PartMap<Int>.new()
  expect parts.entries().is_empty() and parts.status([]) fails Mistake.unknown_path([])
  for name in ["van", "bike"] { parts.declare(name, Shape.solid(), 10) }
  expect listed(parts) == "van=present bike=present"
  expect parts.entries(["car"]) fails Mistake.unknown_path(["car"])
  expect parts.holds(["car"]) fails Mistake.unknown_path(["car"])
}

test "a value can be removed with parts missing, and its name is then free for any shape" {
  var parts = garage()
  for name in ["van", "bus"] { parts.declare(name, Shape.solid(), 20) }
  parts.take(at(each("car", "car.engine.valve")), 30)
  parts.remove("car")
  expect not parts.has(at("car")) and parts.holds().is_empty()
  expect parts.remove("car") fails Mistake.unknown_path(["car"])

  parts.declare("car", Shape.of(["door"]), 40)
  expect parts.entries().map(entry => path_text(entry.path)) == ["van", "bus", "car"]
  expect not parts.has(at("car.engine"))
  expect parts.lend(at("car.door"), :exclusive, 50) == 6
}

test "a loan stops a removal, with the usual order of causes" {
  var parts = garage()
  parts.take(at("car.wheels"), 20)
  parts.lend(at("car.engine"), :shared, 30)
  parts.lend(at("car.radio"), :exclusive, 40)
  expect outcome(() => parts.remove("car"))
    == "can't remove car: car.radio was lent exclusively (40)"

  parts.return_loan(at("car.radio"))
  expect outcome(() => parts.remove("car")) == "can't remove car: car.engine was lent (30)"
  expect parts.holds().map(hold => hold.tag) == [20, 30]
}

test "a part that's maybe taken counts as missing, but isn't folded with one that's taken" {
  var parts = garage()
  operation = Frozen.of(parts.next_operation(:take, at("car"), 20))
  parts.taken.add(at("car"), Take { operation, is_maybe: true })
  expect parts.entries() == [Entry { path: ["car"], status: :maybe_taken }]
  expect outcome(() => parts.take(at("car.radio"), 30))
    == "can't take car.radio: car was taken (20), on some branches"

  expect parts.lend(at("car"), each(Mode.all), 30) fails Refusal { is_maybe_taken: true, .. }

  parts.refill(at("car.radio"))
  parts.take(at("car.radio"), 30)
  expect parts.entries().map(entry => entry.status) == [:maybe_taken, :maybe_taken, :taken]
  expect parts.take(at("car.radio"), 40) fails Refusal { is_maybe_taken: false, .. }

  parts.refill(at("car"))
  expect parts.status(at("car")) == :present
}
