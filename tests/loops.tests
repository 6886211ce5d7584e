// Checks loops as README.md says to, by joining until a join answers no.

import ./helpers { at, garage, holders, listing, outcome, why_not }

test "a round that leaves a second loan of a part calls for another round" {
  var parts = garage()
  radio = at("car.radio")
  parts.lend(radio, :shared, "L2")
  expect parts.save() == 1
  parts.return_loan(radio)
  parts.take(radio, "L3")
  parts.refill(radio)
  parts.lend(radio, :shared, "L4")
  parts.lend(radio, :shared, "L5")
  expect parts.join(1)
  expect holders(parts) == [2, 4, 5]
  expect parts.return_loan(radio).number == 5
  expect outcome(() => parts.take(radio, "L3")) == "can't take car.radio: car.radio was lent (L2)"
}

test "so does one that upgraded and returned the first loan" {
  var parts = garage()
  radio = at("car.radio")
  parts.lend(radio, :shared, "L2")
  expect parts.save() == 1
  parts.upgrade(radio)
  parts.return_loan(radio)
  parts.lend(radio, :shared, "L3")
  parts.lend(radio, :shared, "L4")
  expect parts.join(1)
  expect outcome(() => parts.upgrade(radio)) == "can't upgrade car.radio: car.radio was lent (L2)"
}

test "a loop ends even if every round adds a loan" {
  var parts = garage()
  for has_changed in [true, true, false] {
    round = parts.save()
    parts.lend(at("car.radio"), :shared, "L2")
    expect parts.join(round) == has_changed
    parts.discard(round)
  }

  expect holders(parts) == [2, 3, 4]
}

test "loans are counted before the join, so one that replaces another is no change" {
  var parts = garage()
  radio = at("car.radio")
  parts.lend(radio, :shared, "L2")
  expect parts.save() == 1
  parts.return_loan(radio)
  parts.take(radio, "L3")
  parts.refill(radio)
  parts.lend(radio, :shared, "L4")
  expect not parts.join(1)
  expect holders(parts) == [2, 4]
}

test "loans are counted on exactly their own path, and having fewer is no change" {
  var parts = garage()
  parts.lend(at("car"), :shared, "L2")
  expect parts.save() == 1
  parts.lend(at("car.radio"), :shared, "L3")
  expect parts.join(1)
  expect listing(parts) == "car lent(shared)"

  expect parts.save() == 2
  parts.return_loan(at("car.radio"))
  expect not parts.join(2)
  expect holders(parts) == [2, 3]
}

test "a loan that's exclusive at the point and still shared here counts on both sides" {
  var parts = garage()
  parts.lend(at("car.radio"), :shared, "L2")
  expect parts.save() == 1
  parts.upgrade(at("car.radio"))
  expect parts.save() == 2
  parts.go_back(1)
  expect not parts.join(2)
}

test "taking a part that was maybe taken is no change" {
  var parts = garage()
  radio = at("car.radio")
  expect parts.save() == 1
  parts.take(radio, "L2")
  expect parts.join(1)
  expect parts.save() == 2
  parts.refill(radio)
  parts.take(radio, "L3")
  expect not parts.join(2)
  expect parts.status(radio) == :maybe_taken
  expect why_not(parts, "car.radio")
    == "can't take car.radio: car.radio was taken (L2), on some branches"
}
