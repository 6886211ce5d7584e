// Upgrades shared loans, as an editor would.

import movable_parts { Mistake, Operation, Refusal }
import ./helpers { at, garage, holders, listing, outcome }

fn exclusive_loan(number: Int, dotted: Str) -> Operation<Text> {
  Operation { number, action: :lend(:exclusive), path: at(dotted), tag: "L{number}" }
}

test "an upgraded loan keeps its number and its tag, and uses no other number" {
  var parts = garage()
  parts.lend(at("car.radio"), :shared, "L2")
  parts.upgrade(at("car.radio"))
  expect listing(parts) == "car.engine present, car.radio lent(exclusive)"
  expect parts.holds() == [exclusive_loan(2, "car.radio")]
  expect outcome(() => parts.lend(at("car"), :shared, "L3"))
    == "can't lend car: car.radio was lent exclusively (L2)"
  expect parts.lend(at("car.engine"), :shared, "L3") == 3
}

test "a loan can be upgraded twice, and is returned as an exclusive one" {
  var parts = garage()
  parts.lend(at("car.engine"), each(:shared, :exclusive), "L2")
  parts.upgrade(at("car.engine"), 2)
  parts.upgrade(at("car.engine"), 2)
  expect parts.return_loan(at("car.engine"), 2) == exclusive_loan(2, "car.engine")
  expect listing(parts) == "car present"
}

test "siblings are upgraded apart, and fold once they agree" {
  var parts = garage()
  parts.lend(at("car.engine.piston"), :shared, "L2")
  parts.lend(at("car.engine.valve"), :shared, "L3")
  parts.take(at("car.radio"), "L4")
  parts.upgrade(at("car.engine.valve"))
  expect listing(parts)
    == "car.engine.piston lent(shared), car.engine.valve lent(exclusive), car.radio taken"
  parts.upgrade(at("car.engine.piston"))
  expect listing(parts) == "car.engine lent(exclusive), car.radio taken"
  expect holders(parts) == [2, 3, 4]
}

test "upgrading a loan that isn't there is a mistake" {
  var parts = garage()
  radio = at("car.radio")
  expect parts.upgrade(at("car.boot")) fails Mistake.unknown_path(["car", "boot"])
  expect outcome(() => parts.upgrade(at("car.boot"))) == "car.boot isn't a declared value or part"
  expect parts.upgrade([]) fails Mistake.unknown_path([])
  expect parts.upgrade(radio) fails Mistake.nothing_to_upgrade(radio)
  expect outcome(() => parts.upgrade(radio)) == "can't upgrade car.radio: nothing in it is lent"

  parts.lend(radio, :shared, "L2")
  expect parts.upgrade(radio, 9) fails Mistake.unknown_loan_to_upgrade(radio, 9)
  expect outcome(() => parts.upgrade(radio, 9)) == "can't upgrade car.radio: it has no loan 9"
  expect parts.status(radio) == :lent(:shared)
}

test "an upgrade by the wrong path is refused" {
  var parts = garage()
  parts.lend(at("car.engine"), :shared, "L2")
  expect parts.upgrade(at("car.engine.valve")) fails Refusal { action: :upgrade, .. }
  expect outcome(() => parts.upgrade(at("car.engine.valve")))
    == "can't upgrade car.engine.valve: car.engine was lent (L2)"
  expect outcome(() => parts.upgrade(at("car"), 2)) == "can't upgrade car: car.engine was lent (L2)"
  expect parts.status(at("car.engine")) == :lent(:shared)
}

test "a point keeps the mode that a loan had" {
  var parts = garage()
  parts.lend(at("car.radio"), :shared, "L2")
  expect parts.save() == 1
  parts.upgrade(at("car.radio"))
  expect parts.save() == 2
  parts.go_back(1)
  expect parts.status(at("car.radio")) == :lent(:shared) and holders(parts) == [2]
  parts.go_back(2)
  expect parts.status(at("car.radio")) == :lent(:exclusive) and holders(parts) == [2]
}

test "an upgrade is refused until each loan that overlaps it is returned" {
  var parts = garage()
  lent = ["car.engine.valve", "car.engine", "car.engine", "car.engine", "car", "car"]
  for index, dotted in lent { parts.lend(at(dotted), :shared, "L{index + 2}") }

  // The ancestor's loans are blamed first, then the path's own, and then the descendant's.
  for cause in [6, 7, 3, 5, 2] {
    before = parts.holds()
    expect outcome(() => parts.upgrade(at("car.engine"), 4))
      == "can't upgrade car.engine: {lent[cause - 2]} was lent (L{cause})"
    expect parts.holds() == before
    parts.return_loan(at(lent[cause - 2]), cause)
  }

  parts.upgrade(at("car.engine"), 4)
  expect parts.holds() == [exclusive_loan(4, "car.engine")]
}

test "an upgrade with no number means the path's newest loan" {
  var parts = garage()
  parts.lend(at("car.radio"), :shared, "L2")
  parts.lend(at("car.radio"), :shared, "L3")
  expect outcome(() => parts.upgrade(at("car.radio")))
    == "can't upgrade car.radio: car.radio was lent (L2)"
}

test "a loan that's upgraded on one branch is exclusive after a join, and out once" {
  var parts = garage()
  parts.lend(at("car.engine.valve"), :shared, "L2")
  parts.lend(at("car.radio"), :shared, "L3")
  shared = parts.save()
  parts.upgrade(at("car.engine.valve"))
  upgraded = parts.save()

  (ours, theirs) = each((shared, upgraded), (upgraded, shared), (upgraded, upgraded))
  parts.go_back(ours)
  expect parts.join(theirs) == (theirs == shared)
  expect parts.holds(at("car.engine")) == [exclusive_loan(2, "car.engine.valve")]
  expect parts.return_loan(at("car.engine.valve"), 2) == exclusive_loan(2, "car.engine.valve")
  expect listing(parts) == "car.engine present, car.radio lent(shared)"
}

test "an upgraded loan clashes with one that shares its part on the other branch" {
  var parts = garage()
  parts.lend(at("car.engine"), :shared, "L2")
  start = parts.save()
  parts.upgrade(at("car.engine"))
  upgraded = parts.save()
  parts.go_back(start)
  other = each("car", "car.engine", "car.engine.valve")
  parts.lend(at(other), :shared, "L3")
  shared = parts.save()

  (ours, theirs) = each((shared, upgraded), (upgraded, shared))
  parts.go_back(ours)
  expect outcome(() => parts.join(theirs))
    == "can't join: car.engine was lent exclusively (L2), but {other} was lent (L3)"
}

test "a loan that one branch returned can be upgraded after a join" {
  var parts = garage()
  radio = at("car.radio")
  parts.lend(radio, :shared, "L2")
  expect parts.save() == 1
  parts.return_loan(radio)
  expect not parts.join(1)

  parts.upgrade(radio, 2)
  expect parts.status(radio) == :lent(:exclusive)
  parts.return_loan(radio, 2)
  expect listing(parts) == "car present"
}

test "if each branch lends the same part, one's loan blocks the upgrade of the other's" {
  var parts = garage()
  radio = at("car.radio")
  expect parts.save() == 1
  parts.lend(radio, :shared, "L2")
  expect parts.save() == 2
  parts.go_back(1)
  parts.lend(radio, :shared, "L3")
  expect not parts.join(2)
  expect outcome(() => parts.upgrade(radio)) == "can't upgrade car.radio: car.radio was lent (L2)"

  parts.return_loan(radio, 2)
  parts.upgrade(radio)
  expect parts.holds() == [exclusive_loan(3, "car.radio")]
}
