// Measures what points cost, by the bytes that saving asks the heap for.

import movable_parts { PartMap, Shape }
import sim
import ./helpers { garage }

const limit = 50_000_000

fn numbered(count: Size) -> List<Text> { List.filled_by(count, index => Text("p{index}")) }

fn cost_of_saves(edit parts: PartMap<Text>, count: Size) -> Int {
  sim.bytes_allocated(() => for _ in 0..count { _ = parts.save() })
}

test "points don't pay for parts that were refilled" {
  set_time_limit(120s)
  names = numbered(200_000)
  var parts = PartMap<Text>.new()
  parts.declare("wall", Shape.of(names), "")
  parts.take(["wall"], "")
  for name in names[1..] { parts.refill(["wall", name]) }
  expect cost_of_saves(edit parts, 1_000) < limit
}

test "points don't pay for loans that were returned" {
  names = numbered(20_000)
  var parts = PartMap<Text>.new()
  parts.declare("wall", Shape.of(names), "")
  for name in names { parts.lend(["wall", name], :shared, "") }
  for name in names[1..] { parts.return_loan(["wall", name]) }
  expect cost_of_saves(edit parts, 2_000) < limit
}

test "points don't pay for values that were removed" {
  set_time_limit(120s)
  names = numbered(20_000)
  var parts = garage()
  for name in names { parts.declare(name, Shape.solid(), "") }
  for name in names { parts.remove(name) }
  expect cost_of_saves(edit parts, 2_000) < limit
}
