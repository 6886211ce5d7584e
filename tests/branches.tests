// Follows branches, loops and scopes, as a checker would.

import movable_parts { Mistake, Operation, PartMap, Refusal, Shape }
import ./helpers { at, car, garage, holders, listing, outcome, why_not }

test "going back restores values, takes and loans, and a later point stays usable" {
  var parts = garage()
  expect parts.lend(at("car.radio"), :shared, "L2") == 2
  expect parts.save() == 1
  parts.return_loan(at("car.radio"))
  parts.take(at("car"), "L3")
  parts.declare("tmp", Shape.solid(), "L4")
  expect parts.save() == 2

  parts.go_back(1)
  expect listing(parts) == "car.engine present, car.radio lent(shared)"
  expect parts.lend(at("car.engine"), :exclusive, "L5") == 5
  parts.go_back(2)
  expect listing(parts) == "car taken, tmp present" and holders(parts) == [3]
  parts.go_back(1)
  expect holders(parts) == [2]
}

test "one name can be two values, and a point's number is never used again" {
  var parts = garage()
  expect parts.save() == 1
  parts.remove("car")
  parts.declare("car", car(), "L2")
  expect outcome(() => parts.join(1)) == "can't join: car was declared (L1) on one branch only"
  parts.go_back(1)
  expect parts.declare("car", car(), "L3") fails Refusal { cause: Operation { number: 1, .. }, .. }

  parts.discard(1)
  expect outcome(() => parts.go_back(1)) == "there's no saved point 1"
  expect outcome(() => parts.join(1)) == "there's no saved point 1"
  expect outcome(() => parts.discard(1)) == "there's no saved point 1"
  expect parts.save() == 2
}

test "a point that was never saved is a mistake" {
  var parts = garage()
  expect parts.save() == 1
  number = each(Int.min_value(), -1, 0, 2, Int.max_value())
  expect parts.go_back(number) fails Mistake.unknown_point(number)
  expect parts.join(number) fails Mistake.unknown_point(number)
  expect parts.discard(number) fails Mistake.unknown_point(number)
}

test "a copy of a map has its own points" {
  var parts = garage()
  start = parts.save()
  parts.remove("car")
  var other = copy parts
  parts.discard(start)
  other.go_back(start)
  expect listing(other) == "car present" and listing(parts) == ""
}

test "points with the same values go their own ways" {
  var parts = garage()
  expect parts.save() == 1
  expect parts.save() == 2
  parts.go_back(1)
  parts.declare("van", Shape.solid(), "L2")
  expect parts.save() == 3
  parts.go_back(2)
  parts.remove("car")
  expect parts.entries().is_empty()

  parts.go_back(3)
  expect listing(parts) == "car present, van present"
  expect outcome(() => parts.join(1)) == "can't join: van was declared (L2) on one branch only"
  parts.discard(1)
  parts.go_back(2)
  expect listing(parts) == "car present"
}

test "going back restores the order of values" {
  var parts = garage()
  parts.declare("van", Shape.solid(), "L2")
  parts.declare("bus", Shape.solid(), "L3")
  expect parts.save() == 1
  parts.remove("car")
  parts.declare("car", car(), "L4")
  expect listing(parts) == "van present, bus present, car present"

  parts.go_back(1)
  expect listing(parts) == "car present, van present, bus present"
  expect outcome(() => parts.declare("car", car(), "L5"))
    == "can't declare car: car was declared (L1)"
}

test "an if with no else" {
  var parts = garage()
  expect parts.save() == 1
  parts.take(at("car.engine.valve"), "L2")
  expect parts.join(1)
  expect listing(parts)
    == "car.engine.piston present, car.engine.valve maybe_taken, car.radio present"
  expect outcome(() => parts.take(at("car"), "L3"))
    == "can't take car: car.engine.valve was taken (L2), on some branches"
  parts.refill(at("car.engine.valve"))
  expect listing(parts) == "car present"
}

test "an if with an else" {
  var parts = garage()
  expect parts.save() == 1
  parts.take(at("car.engine.valve"), "L2")
  expect parts.save() == 2
  parts.go_back(1)
  parts.take(at("car.engine"), "L3")
  expect parts.join(2)
  expect listing(parts)
    == "car.engine.piston maybe_taken, car.engine.valve taken, car.radio present"
  expect holders(parts) == [2, 3]
  expect why_not(parts, "car.engine.valve")
    == "can't take car.engine.valve: car.engine.valve was taken (L2)"
  expect why_not(parts, "car.engine.piston")
    == "can't take car.engine.piston: car.engine was taken (L3), "
      + "and car.engine.piston is still missing, on some branches"
}

test "a loan on either branch is out after the join" {
  var parts = garage()
  expect parts.lend(at("car.radio"), :shared, "L2") == 2
  expect parts.save() == 1
  parts.return_loan(at("car.radio"))
  expect parts.lend(at("car.engine"), :shared, "L3") == 3
  expect parts.save() == 2
  parts.go_back(1)
  expect parts.lend(at("car"), :shared, "L4") == 4
  expect parts.join(2)
  expect holders(parts) == [2, 3, 4] and listing(parts) == "car lent(shared)"

  parts.return_loan(at("car"), 4)
  parts.return_loan(at("car.radio"), 2)
  parts.return_loan(at("car.engine"), 3)
  expect listing(parts) == "car present"
}

test "branches that clash" {
  var parts = garage()
  expect parts.save() == 1
  parts.lend(at("car.radio"), :exclusive, "L2")
  expect parts.save() == 2
  parts.go_back(1)
  parts.take(at("car"), "L3")
  expect outcome(() => parts.join(2))
    == "can't join: car.radio was lent exclusively (L2), but car was taken (L3)"
  expect listing(parts) == "car taken"
  parts.refill(at("car.radio"))
  expect parts.join(2)
  expect listing(parts) == "car.engine maybe_taken, car.radio lent(exclusive)"
}

test "branches that each lend one part exclusively clash" {
  var parts = garage()
  expect parts.save() == 1
  parts.lend(at("car.radio"), :exclusive, "L2")
  expect parts.save() == 2
  parts.go_back(1)
  parts.lend(at("car.radio"), :exclusive, "L3")
  expect outcome(() => parts.join(2))
    == "can't join: car.radio was lent exclusively (L2), but car.radio was lent exclusively (L3)"
  expect holders(parts) == [3]
}

test "a take that a join makes alike all through is blamed as a whole" {
  var parts = garage()
  parts.take(at("car"), "L2")
  start = parts.save()
  parts.refill(at("car.engine"))
  first_branch = parts.save()
  parts.join(start)
  expect parts.why_not_take(at("car"))?.held != at("car")

  parts.go_back(start)
  parts.refill(at("car.radio"))
  parts.join(first_branch)
  expect why_not(parts, "car.radio") == "can't take car.radio: car was taken (L2), on some branches"
}

test "an older take stays whole if the other branch took each of its parts" {
  var parts = garage()
  start = parts.save()
  parts.take(at("car"), "L2")
  first_branch = parts.save()
  parts.go_back(start)
  parts.take(at("car.engine"), "L3")
  parts.take(at("car.radio"), "L4")
  expect not parts.join(first_branch)
  expect why_not(parts, "car") == "can't take car: car was taken (L2)" and holders(parts) == [2]
}

test "two takes of one whole can each hold some of it after a join" {
  var parts = garage()
  start = parts.save()
  parts.take(at("car"), "L2")
  parts.refill(at("car.engine"))
  first_branch = parts.save()
  parts.go_back(start)
  parts.take(at("car"), "L3")
  parts.join(first_branch)
  by_engine = "car was taken (L3), and car.engine is still missing, on some branches"
  by_radio = "car was taken (L2), and car.radio is still missing"
  expect why_not(parts, "car.engine") == "can't take car.engine: {by_engine}"
  expect why_not(parts, "car.radio") == "can't take car.radio: {by_radio}"
  expect [by_engine, by_radio].any(reason => why_not(parts, "car") == "can't take car: {reason}")
}

test "a loop is done when a join changes no status" {
  var parts = garage()
  expect parts.save() == 1
  parts.take(at("car.radio"), "L2")
  parts.refill(at("car.radio"))
  expect not parts.join(1)
  expect listing(parts) == "car present"

  parts.take(at("car.radio"), "L3")
  expect parts.save() == 2
  parts.refill(at("car.radio"))
  expect parts.join(2)
  expect parts.status(at("car.radio")) == :maybe_taken

  expect parts.save() == 3
  parts.refill(at("car.radio"))
  expect not parts.join(3)
  expect parts.status(at("car.radio")) == :maybe_taken and holders(parts) == [3]
}

test "a new loan of parts that were all lent already changes no status, but still counts" {
  var parts = garage()
  parts.lend(at("car.engine"), :shared, "L2")
  parts.lend(at("car.radio"), :shared, "L3")
  start = parts.save()
  parts.lend(at("car"), :shared, "L4")
  expect parts.join(start)
  expect holders(parts) == [2, 3, 4] and listing(parts) == "car lent(shared)"
}

test "a local variable has to be removed before a join" {
  var parts = garage()
  expect parts.save() == 1
  parts.declare("tmp", Shape.solid(), "L2")
  parts.lend(at("tmp"), :shared, "L3")
  expect outcome(() => parts.join(1)) == "can't join: tmp was declared (L2) on one branch only"
  expect outcome(() => parts.remove("tmp")) == "can't remove tmp: tmp was lent (L3)"

  parts.return_loan(at("tmp"))
  parts.take(at("tmp"), "L4")
  parts.remove("tmp")
  expect holders(parts).is_empty()
  expect not parts.join(1)

  parts.declare("tmp", Shape.solid(), "L5")
  expect parts.status(at("tmp")) == :present
  expect parts.lend(at("tmp"), :shared, "L6") == 6
}

test "a join of a huge shape only visits what's expanded" {
  var shape = Shape.solid(), parts = PartMap<Text>.new()
  for _ in 0..100 { shape = Shape.nested([("left", shape), ("right", shape)]) }
  leftmost = at("v" + ".left".repeat(100))
  parts.declare("v", shape, "L1")
  expect parts.save() == 1
  parts.take(at("v"), "L2")
  expect parts.save() == 2
  parts.go_back(1)
  parts.take(leftmost, "L3")
  expect parts.join(2)

  entries = parts.entries()
  expect entries.size == 101 and entries[0].path == leftmost and entries[0].status == :taken
  expect entries[1..].all(entry => entry.status == :maybe_taken)
  expect holders(parts) == [2]

  // To answer no, a join has to rule out a difference in every part.
  expect parts.save() == 3
  expect not parts.join(3)
  parts.remove("v")
}
