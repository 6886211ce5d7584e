import ./tests/helpers { at, garage, listing, outcome }

test "a missing part blocks its ancestors and descendants, but not its siblings" {
  var parts = garage()
  parts.take(at("car.engine"), "L2")
  expect outcome(() => parts.take(at("car"), "L3")) == "can't take car: car.engine was taken (L2)"
  expect outcome(() => parts.take(at("car.engine.valve"), "L3"))
    == "can't take car.engine.valve: car.engine was taken (L2)"

  parts.take(at("car.radio"), "L3")
}

test "a refusal holds the earlier operation" {
  var parts = garage()
  parts.take(at("car.radio"), "L2")
  expect parts.take(at("car"), "L3") fails Refusal {
    action: :take,
    path: ["car"],
    cause: Operation { number: 2, action: :take, path: ["car", "radio"], tag: "L2" },
    held: ["car", "radio"],
    is_maybe_taken: false,
  }
}

test "a whole that was taken is usable once each of its parts is refilled" {
  var parts = garage()
  parts.take(at("car"), "L2")
  for path in ["car.engine.piston", "car.radio"] { parts.refill(at(path)) }
  expect outcome(() => parts.take(at("car"), "L3"))
    == "can't take car: car was taken (L2), and car.engine.valve is still missing"

  parts.refill(at(each("car.engine.valve", "car.engine")))
  expect parts.taken.is_empty()
  parts.take(at("car"), "L3")
}

test "refilling a whole refills whichever parts were missing" {
  var parts = garage()
  parts.take(at(each("car.engine", "car.engine.valve")), "L2")
  parts.take(at("car.radio"), "L3")
  parts.refill(at("car"))
  parts.take(at("car"), "L4")
}

test "a take that has been undone isn't blamed" {
  var parts = garage()
  parts.take(at("car"), "L2")
  parts.refill(at("car.radio"))
  parts.take(at("car.radio"), "L3")
  expect parts.take(at("car.radio"), "L4") fails Refusal { cause: Operation { tag: "L3", .. }, .. }
  expect parts.take(at("car.engine"), "L4") fails Refusal { cause: Operation { tag: "L2", .. }, .. }
}

test "a name can't be declared twice" {
  var parts = garage()
  expect outcome(() => parts.declare("car", Shape.solid(), "L2"))
    == "can't declare car: car was declared (L1)"

  expect parts.has(at("car.radio"))
}

test "a request that makes no sense is a mistake" {
  var parts = garage()
  expect outcome(() => parts.take([], "L2")) == "a path has to start with the name of a value"
  expect outcome(() => parts.take(at("van"), "L2")) == "van isn't a declared value or part"
  expect parts.refill(at("car.radio.dial")) fails Mistake.unknown_path(["car", "radio", "dial"])
  expect outcome(() => parts.refill(at("car"))) == "can't refill car: nothing in it is missing"
}

test "every call says which path is unknown, even below a part that's held" {
  var parts = garage()
  parts.take(at("car.radio"), "L2")
  loan = parts.lend(at("car.engine"), :exclusive, "L3")
  path = at(each("van", "radio", "car.radio.dial", "car.engine.belt"))
  expect not parts.has(path)
  expect parts.take(path, "L4") fails Mistake.unknown_path(path)
  expect parts.refill(path) fails Mistake.unknown_path(path)
  expect parts.lend(path, :shared, "L4") fails Mistake.unknown_path(path)
  expect parts.return_loan(path, loan) fails Mistake.unknown_path(path)
  expect parts.why_not_take(path) fails Mistake.unknown_path(path)
  expect parts.why_not_lend(path, :shared) fails Mistake.unknown_path(path)
  expect parts.status(path) fails Mistake.unknown_path(path)
  expect parts.entries(path) fails Mistake.unknown_path(path)
  expect parts.holds(path) fails Mistake.unknown_path(path)
}

data Span { line: Int, column: Int }

test "a tag can be a type of the caller's, and a copy of a map goes its own way" {
  var parts = PartMap<Span>.new()
  parts.declare("file", Shape.solid(), Span { line: 1, column: 5 })
  var branch = copy parts
  branch.take(["file"], Span { line: 2, column: 9 })
  parts.take(["file"], Span { line: 4, column: 9 })
  expect branch.take(["file"], Span { line: 3, column: 1 }) fails Refusal {
    cause: Operation { tag: Span { line: 2, .. }, .. },
    ..,
  }
}

test "different paths never print alike" {
  expect path_text(["car", "front wheel"]) == "car.front wheel"
  expect path_text(["car", "M3.5"]) == `car."M3.5"`
  expect path_text(["car", ""]) == `car.""`
  expect path_text([`"a`, `b\"`]) == `"\"a"."b\\\""`
}

test "no two short paths of awkward names print alike" {
  letters: List<Text> = ["", "a", ".", `"`, `\`]
  names = Set.of(letters.flat_map(first => letters.map(second => first + second))).keys()
  var paths: List<List<Text>> = [[]], longest = copy paths
  for _ in 0..3 {
    longest = longest.flat_map(path => names.map(name => path + [name]))
    paths.extend(longest)
  }

  expect Set.of(paths.map(path => path_text(path))).size == paths.size
}

test "a whole can't be taken or refilled while a part is lent" {
  var parts = garage()
  parts.lend(at("car.engine.valve"), each(Mode.all), "L2")
  expect parts.take(at("car"), "L3") fails Refusal { cause: Operation { tag: "L2", .. }, .. }
  parts.take(at("car.radio"), "L3")
  expect parts.refill(at("car")) fails Refusal { cause: Operation { tag: "L2", .. }, .. }
  parts.refill(at("car.radio"))
  parts.return_loan(at("car.engine.valve"))
  expect parts.shared.is_empty() and parts.exclusive.is_empty()
  parts.take(at("car"), "L4")
}

test "loans overlap only if both are shared" {
  (first, second) = (each(Mode.all), each(Mode.all))
  var parts = garage()
  parts.lend(at("car.engine"), first, "L2")
  parts.lend(at("car.radio"), second, "L3")
  refusal = parts.why_not_lend(at(each("car.engine", "car.engine.valve")), second)
  expect refusal?.cause.tag == if first is :shared and second is :shared { none } else { "L2" }
}

test "a missing part can't be lent" {
  var parts = garage()
  parts.take(at("car.engine.valve"), "L2")
  expect outcome(() => parts.lend(at("car.engine"), :exclusive, "L3"))
    == "can't lend car.engine exclusively: car.engine.valve was taken (L2)"

  expect outcome(() => parts.lend(at("car"), :shared, "L3"))
    == "can't lend car: car.engine.valve was taken (L2)"
}

test "an exclusive loan is named before a shared one, and a loan before a take" {
  var parts = garage()
  (car, radio) = (at("car"), at("car.radio"))
  (piston, valve) = (at("car.engine.piston"), at("car.engine.valve"))

  // The order of causes mustn't depend on which came first.
  for tag in each(["L2", "L3", "L4"], ["L4", "L3", "L2"], ["L3", "L4", "L2"]) {
    match tag {
      "L2" => parts.take(piston, tag)
      "L3" => parts.lend(valve, :shared, tag)
      else => parts.lend(radio, :exclusive, tag)
    }
  }

  expect parts.why_not_take(car)?.cause.tag == "L4"
  expect outcome(() => parts.refill(car)) == "can't refill car: car.radio was lent exclusively (L4)"
  parts.return_loan(radio)
  expect parts.why_not_take(car)?.cause.tag == "L3"
  expect parts.why_not_lend(car, :shared)?.cause.tag == "L2"
  parts.return_loan(valve)
  expect parts.why_not_take(car)?.cause.tag == "L2"
}

test "among shared loans, the oldest on the outermost ancestor is named" {
  var parts = garage()
  for index, path in ["car.engine.valve", "car.engine", "car", "car"] {
    parts.lend(at(path), :shared, "L{index + 2}")
  }

  expect parts.why_not_take(at(each("car", "car.engine", "car.engine.valve")))?.cause.tag == "L4"
}

test "a take that's partly refilled ranks by the parts that it still holds" {
  var parts = garage()
  parts.take(at("car"), "L2")
  parts.refill(at("car.engine.piston"))
  parts.take(at("car.engine.piston"), "L3")
  parts.refill(at("car.radio"))
  refusal = try parts.why_not_take(at("car"))
  blamed = (refusal.cause.tag, path_text(refusal.held))
  expect blamed is ("L2", "car.engine.valve") | ("L3", "car.engine.piston")
}

test "shared loans of one part are returned newest first, or by number" {
  var parts = garage()
  radio = at("car.radio")
  first = parts.lend(radio, :shared, "L2")
  for tag in ["L3", "L4"] { parts.lend(radio, :shared, tag) }
  expect parts.return_loan(radio, first).tag == "L2"
  expect outcome(() => parts.return_loan(radio, first))
    == "can't return car.radio: it has no loan 2"
  expect parts.return_loan(radio).tag == "L4"
  expect parts.why_not_take(radio)?.cause.tag == "L3"
  expect parts.return_loan(radio).tag == "L3"
  expect outcome(() => parts.return_loan(radio)) == "can't return car.radio: nothing in it is lent"
}

test "a wrong number doesn't end a path's only loan, and doesn't blame it" {
  var parts = garage()
  radio = at("car.radio")
  loan = parts.lend(radio, each(Mode.all), "L2")
  sibling_loan = parts.lend(at("car.engine"), :shared, "L3")
  wrong = each(sibling_loan, 1, 0, -1, Int.max_value())
  expect parts.return_loan(radio, wrong) fails Mistake.unknown_loan(radio, wrong)
  expect parts.return_loan(radio, loan).tag == "L2"
  expect parts.return_loan(radio, loan) fails Mistake.nothing_lent(radio)
}

test "a number is never used again, and only what succeeds gets one" {
  var parts = garage()
  radio = at("car.radio")
  expect parts.lend(radio, :exclusive, "L2") == 2
  expect parts.take(radio, "L3") fails Refusal { .. }
  expect parts.declare("car", Shape.solid(), "L3") fails Refusal { .. }
  parts.return_loan(radio)
  parts.take(radio, "L4")
  parts.refill(radio)
  parts.declare("van", Shape.solid(), "L5")
  expect parts.lend(radio, :exclusive, "L6") == 5
  expect parts.return_loan(radio, 2) fails Mistake.unknown_loan(radio, 2)
}

test "a loan is returned by the path that it was made on" {
  var parts = garage()
  parts.lend(at("car.engine"), :exclusive, "L2")
  expect outcome(() => parts.return_loan(at("car.engine.valve")))
    == "can't return car.engine.valve: car.engine was lent exclusively (L2)"

  expect parts.return_loan(at("car")) fails Refusal { cause: Operation { tag: "L2", .. }, .. }
  parts.take(at("car.radio"), "L3")
  expect outcome(() => parts.return_loan(at("car.radio")))
    == "can't return car.radio: nothing in it is lent"
}

test "a return isn't blamed on a take, since refilling wouldn't help" {
  var parts = garage()
  parts.take(at("car.radio"), "L2")
  expect outcome(() => parts.return_loan(at("car"))) == "can't return car: nothing in it is lent"
}

test "a return by number isn't blamed on someone else's loan" {
  var parts = garage()
  mine = parts.lend(at("car.radio"), :shared, "L2")
  parts.lend(at("car.engine"), :exclusive, "L3")
  expect outcome(() => parts.return_loan(at("car"), mine))
    == "can't return car: car.radio was lent (L2)"

  parts.return_loan(at("car.radio"), mine)
  expect parts.return_loan(at("car"), mine) fails Mistake.unknown_loan(["car"], mine)
}

test "a value is expanded only where its parts differ, and folds when they agree" {
  var parts = garage()
  expect listing(parts) == "car present"
  parts.take(at("car.engine.valve"), "L2")
  expect listing(parts) == "car.engine.piston present, car.engine.valve taken, car.radio present"

  parts.take(at("car.engine.piston"), "L3")
  expect listing(parts) == "car.engine taken, car.radio present"
  expect parts.status(at("car")) == :mixed and parts.status(at("car.engine")) == :taken
  parts.refill(at("car.engine"))
  expect listing(parts) == "car present"
}

test "parts that are listed as one keep their own causes" {
  var parts = garage()
  parts.lend(at("car.engine.valve"), :exclusive, "L2")
  parts.lend(at("car.engine.piston"), :exclusive, "L3")
  engine = at("car.engine")
  expect parts.entries(engine) == [Entry { path: engine, status: :lent(:exclusive) }]
  expect parts.why_not_take(at("car.engine.piston"))?.cause.tag == "L3"
  expect parts.holds(engine).map(hold => hold.tag) == ["L2", "L3"]
}

test "a take that still holds several parts is reported once" {
  var parts = garage()
  parts.take(at("car"), "L2")
  refilled = at(each("car.engine.valve", "car.radio"))
  parts.refill(refilled)
  parts.lend(refilled, :shared, "L3")
  expect parts.holds().map(hold => hold.tag) == ["L2", "L3"]
  expect parts.holds(at("car.engine.piston")).map(hold => hold.tag) == ["L2"]
}

test "values are never folded into each other" {
  var parts = PartMap<Text>.new()
  expect parts.entries().is_empty() and parts.status([]) fails Mistake.unknown_path([])
  for name in ["van", "bike"] { parts.declare(name, Shape.solid(), "L1") }
  expect listing(parts) == "van present, bike present"
  expect parts.entries(["car"]) fails Mistake.unknown_path(["car"])
  expect parts.holds(["car"]) fails Mistake.unknown_path(["car"])
}

test "a value can be removed with parts missing, and its name is then free for any shape" {
  var parts = garage()
  for name in ["van", "bus"] { parts.declare(name, Shape.solid(), "L2") }
  parts.take(at(each("car", "car.engine.valve")), "L3")
  parts.remove("car")
  expect not parts.has(at("car")) and parts.holds().is_empty()
  expect parts.remove("car") fails Mistake.unknown_path(["car"])

  parts.declare("car", Shape.of(["door"]), "L4")
  expect parts.entries().map(entry => path_text(entry.path)) == ["van", "bus", "car"]
  expect not parts.has(at("car.engine"))
  expect parts.lend(at("car.door"), :exclusive, "L5") == 6
}

test "a loan stops a removal, with the usual order of causes" {
  var parts = garage()
  parts.take(at("car.engine.piston"), "L2")
  parts.lend(at("car.engine.valve"), :shared, "L3")
  parts.lend(at("car.radio"), :exclusive, "L4")
  expect outcome(() => parts.remove("car"))
    == "can't remove car: car.radio was lent exclusively (L4)"

  parts.return_loan(at("car.radio"))
  expect outcome(() => parts.remove("car")) == "can't remove car: car.engine.valve was lent (L3)"
  expect parts.holds().map(hold => hold.tag) == ["L2", "L3"]
}

test "a part that's maybe taken counts as missing, but isn't folded with one that's taken" {
  var parts = garage()
  start = parts.save()
  parts.take(at("car"), "L2")
  parts.join(start)
  expect parts.entries() == [Entry { path: ["car"], status: :maybe_taken }]
  expect outcome(() => parts.take(at("car.radio"), "L3"))
    == "can't take car.radio: car was taken (L2), on some branches"

  expect parts.lend(at("car"), each(Mode.all), "L3") fails Refusal { is_maybe_taken: true, .. }

  parts.refill(at("car.radio"))
  parts.take(at("car.radio"), "L3")
  expect listing(parts) == "car.engine maybe_taken, car.radio taken"
  expect parts.take(at("car.radio"), "L4") fails Refusal { is_maybe_taken: false, .. }

  parts.refill(at("car"))
  expect parts.status(at("car")) == :present
}
