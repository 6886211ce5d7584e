// Checks loops as README.md says to, by joining until a join answers no.

import movable_parts { Mistake, PartMap, Refusal }
import ./helpers { Verb, apply, at, garage, holders, listing, outcome, why_not }

test "a round that leaves a second loan of a part calls for another round" {
  var parts = garage()
  radio = at("car.radio")
  parts.lend(radio, :shared, "L2")
  expect parts.save() == 1
  parts.return_loan(radio)
  parts.take(radio, "L3")
  parts.refill(radio)
  parts.lend(radio, :shared, "L4")
  parts.lend(radio, :shared, "L5")
  expect parts.join(1)
  expect holders(parts) == [2, 4, 5]
  expect parts.return_loan(radio).number == 5
  expect outcome(() => parts.take(radio, "L3")) == "can't take car.radio: car.radio was lent (L2)"
}

test "so does one that upgraded and returned the first loan" {
  var parts = garage()
  radio = at("car.radio")
  parts.lend(radio, :shared, "L2")
  expect parts.save() == 1
  parts.upgrade(radio)
  parts.return_loan(radio)
  parts.lend(radio, :shared, "L3")
  parts.lend(radio, :shared, "L4")
  expect parts.join(1)
  expect outcome(() => parts.upgrade(radio)) == "can't upgrade car.radio: car.radio was lent (L2)"
}

test "a loop ends even if every round adds a loan" {
  var parts = garage()
  for has_changed in [true, true, false] {
    round = parts.save()
    parts.lend(at("car.radio"), :shared, "L2")
    expect parts.join(round) == has_changed
    parts.discard(round)
  }

  expect holders(parts) == [2, 3, 4]
}

test "a third loan is no change if the point had two" {
  var parts = garage()
  radio = at("car.radio")
  for tag in ["L2", "L3"] { parts.lend(radio, :shared, tag) }
  expect parts.save() == 1
  for _ in 0..2 { parts.return_loan(radio) }
  parts.take(radio, "L4")
  parts.refill(radio)
  for tag in ["L5", "L6", "L7"] { parts.lend(radio, :shared, tag) }
  expect not parts.join(1)
  expect holders(parts) == [2, 3, 5, 6, 7]
}

test "loans are counted before the join, so one that replaces another is no change" {
  var parts = garage()
  radio = at("car.radio")
  parts.lend(radio, :shared, "L2")
  expect parts.save() == 1
  parts.return_loan(radio)
  parts.take(radio, "L3")
  parts.refill(radio)
  parts.lend(radio, :shared, "L4")
  expect not parts.join(1)
  expect holders(parts) == [2, 4]
}

test "loans are counted on exactly their own path, and having fewer is no change" {
  var parts = garage()
  parts.lend(at("car"), :shared, "L2")
  expect parts.save() == 1
  parts.lend(at("car.radio"), :shared, "L3")
  expect parts.join(1)
  expect listing(parts) == "car lent(shared)"

  expect parts.save() == 2
  parts.return_loan(at("car.radio"))
  expect not parts.join(2)
  expect holders(parts) == [2, 3]
}

test "a loan that's exclusive at the point and still shared here counts on both sides" {
  var parts = garage()
  parts.lend(at("car.radio"), :shared, "L2")
  expect parts.save() == 1
  parts.upgrade(at("car.radio"))
  expect parts.save() == 2
  parts.go_back(1)
  expect not parts.join(2)
}

test "taking a part that was maybe taken is no change" {
  var parts = garage()
  radio = at("car.radio")
  expect parts.save() == 1
  parts.take(radio, "L2")
  expect parts.join(1)
  expect parts.save() == 2
  parts.refill(radio)
  parts.take(radio, "L3")
  expect not parts.join(2)
  expect parts.status(radio) == :maybe_taken
  expect why_not(parts, "car.radio")
    == "can't take car.radio: car.radio was taken (L2), on some branches"
}

data Statement { verb: Verb, path: List<Text> }

fn run(edit parts: PartMap<Text>, statements: [Statement]) fails Refusal<Text> | Mistake {
  for statement in statements { apply(edit parts, statement.verb, statement.path) }
}

// Says whether README.md's loop finds nothing wrong with a body.
fn passes_check(take parts: PartMap<Text>, body: [Statement]) -> Bool {
  for _ in 0..20 {
    round = parts.save()
    run(edit parts, body) catch _ { return false }
    has_changed = parts.join(round) catch _ { return false }
    if not has_changed { return true }
  }

  panic("the loop didn't end")
}

// Really runs a body, round after round. Naming a loan or a missing part that's no longer there
// doesn't count as a refusal, since a join keeps those if either branch has them.
fn refusal_when_run(take parts: PartMap<Text>, body: [Statement]) -> Refusal<Text>? {
  for _ in 0..6 {
    run(edit parts, body) catch e {
      Refusal(refusal) = e else return none
      is_unlent = loan_count(parts, refusal.path) == 0
      return if refusal.action is :return_loan | :upgrade and is_unlent { none } else { refusal }
    }
  }

  none
}

fn loan_count(parts: PartMap<Text>, path: [Text]) -> Int {
  holds = parts.holds() catch _ { panic("every map has holds") }
  holds.count(hold => hold.path == path and hold.action is :lend(_))
}

// Calls `visit` with each list of a few statements that can be run from this map.
fn each_program(
  parts: PartMap<Text>,
  done: [Statement],
  steps_left: Int,
  visit: fn(PartMap<Text>, [Statement]),
) {
  visit(parts, done)
  if steps_left == 0 { return }
  for path in [at("car"), at("car.radio")] {
    for verb in [Verb.take, :refill, :lend(:shared), :lend(:exclusive), :return_loan, :upgrade] {
      var next = copy parts
      statement = Statement { verb, path }
      run(edit next, [statement]) catch _ { continue }
      each_program(next, copy done + [statement], steps_left - 1, visit)
    }
  }
}

test "every short loop ends, and only passes if no real round would be refused" {
  set_time_limit(120s)
  each_program(garage(), [], 2, (start, before) => {
    // README.md says that a loop can stop early if it starts with two loans on one path.
    is_covered = before.all(statement => loan_count(start, statement.path) < 2)
    each_program(start, [], 5, (_, body) => {
      missed = if passes_check(start, body) { refusal_when_run(start, body) } else { none }
      if is_covered { expect (before, body, missed) is (_, _, none) }
    })
  })
}
