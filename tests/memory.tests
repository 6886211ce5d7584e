// Measures what points cost, by the bytes that saving asks the heap for.

import movable_parts { Entry, PartMap, Shape }
import sim
import tasks
import ./helpers { Verb, apply, at, garage }
import ./names { numbered }

const limit = 50_000_000

fn cost_of_saves(edit parts: PartMap<Text>, count: Size) -> Int {
  sim.bytes_allocated(() => for _ in 0..count { _ = parts.save() })
}

test "points don't pay for parts that were refilled" {
  set_time_limit(120s)
  names = numbered(200_000)
  var parts = PartMap<Text>.new()
  parts.declare("wall", Shape.of(names), "")
  parts.take(["wall"], "")
  for name in names[1..] { parts.refill(["wall", name]) }
  expect cost_of_saves(edit parts, 1_000) < limit
}

test "points don't pay for loans that were returned" {
  names = numbered(20_000)
  var parts = PartMap<Text>.new()
  parts.declare("wall", Shape.of(names), "")
  for name in names { parts.lend(["wall", name], :shared, "") }
  for name in names[1..] { parts.return_loan(["wall", name]) }
  expect cost_of_saves(edit parts, 2_000) < limit
}

test "points don't pay for values that were removed" {
  set_time_limit(120s)
  names = numbered(20_000)
  var parts = garage()
  for name in names { parts.declare(name, Shape.solid(), "") }
  for name in names { parts.remove(name) }
  expect cost_of_saves(edit parts, 2_000) < limit
}

// The ways in which a map can come to hold less than it did.
type Way =
  | refill_taken_whole
  | refill
  | return_shared
  | return_exclusive
  | return_readers
  | upgrade_and_return
  | join_upgrades_and_return
  | remove

// Holds `kept` parts and some others, and then lets those others go. The parts are values if
// `whole` is empty.
fn map_after(way: Way, whole: [Text], kept: Size, others: Size) -> PartMap<Text> {
  names = numbered(kept + others)
  var parts = PartMap<Text>.new(), shape = Shape.of(names)
  for name in reverse whole { shape = Shape.nested([(name, shape)]) }
  for name, part in shape.parts.value { parts.declare(name, part, "") }

  paths = names.map(name => copy whole + [name])
  if way is :refill_taken_whole and not whole.is_empty() {
    parts.take(whole, "")
  } else {
    for path in paths {
      match way {
        :refill_taken_whole | :refill | :remove => parts.take(path, "")
        :return_exclusive => parts.lend(path, :exclusive, "")
        :return_readers => parts.lend(paths[0], :shared, "")
        else => parts.lend(path, :shared, "")
      }
    }
  }

  start = parts.save()
  if way is :upgrade_and_return | :join_upgrades_and_return {
    for path in paths[kept..] { parts.upgrade(path) }
  }

  if way is :join_upgrades_and_return { parts.join(start) }
  for path in paths[kept..] {
    match way {
      :remove if path is [name] => parts.remove(name)
      :refill_taken_whole | :refill | :remove => parts.refill(path)
      :return_readers => parts.return_loan(paths[0])
      else => parts.return_loan(path)
    }
  }

  // Values that are still declared have to be paid for, so those go too.
  for path in paths[kept..] {
    if path is [name] and parts.has(path) { parts.remove(name) }
  }

  parts
}

// What a point costs when it can share nothing with the one before.
fn cost_of_new_point(take parts: PartMap<Text>) -> Int {
  // A map that's just been shrunk has to grow for its next value, which isn't a point's cost.
  parts.declare("spare", Shape.solid(), "")
  _ = parts.save()
  sim.bytes_allocated(() => {
    parts.declare("local", Shape.solid(), "") catch _ { panic("the name is free") }
    _ = parts.save()
  })
}

test "a point costs what it would in a map that never had more" {
  set_time_limit(120s)
  (way, kept) = (each(Way.all), each(1, 30, 300, 700))
  whole = List<Text>.filled(each(0..3), "wall")
  fair_cost = cost_of_new_point(map_after(way, whole, kept, 1))
  expect cost_of_new_point(map_after(way, whole, kept, 2_000)) <= fair_cost + fair_cost / 5
}

test "points with no declaration or removal between them pay for the declarations once" {
  set_time_limit(120s)
  names = numbered(2_000)
  var parts = PartMap<Text>.new()
  for name in names { parts.declare(name, Shape.solid(), "") }
  cost = sim.bytes_allocated(
    () => for name in names {
      parts.take([name], "")
      _ = parts.save()
      parts.refill([name])
    }
  )

  expect cost < limit
  parts.go_back(7)
  expect parts.entries().filter(entry => entry.status != :present)
    == [Entry { path: [names[6]], status: :taken }]
}

// Every call that leaves the values as they are. A number picks one of the points so far.
type Call = on_radio(Verb) | on_map(MapCall)
type MapCall = go_back(u8) | join(u8) | discard(u8) | refused_declaration | refused_removal

fn make_call(edit parts: PartMap<Text>, call: Call, last_point: Int) {
  radio = at("car.radio")
  {
    match call {
      :on_radio(verb) => apply(edit parts, verb, radio)
      :on_map(:go_back(pick)) => parts.go_back(Int(pick) % last_point + 1)
      :on_map(:join(pick)) => parts.join(Int(pick) % last_point + 1)
      :on_map(:discard(pick)) => parts.discard(Int(pick) % last_point + 1)
      :on_map(:refused_declaration) => parts.declare("car", Shape.solid(), "")
      :on_map(:refused_removal) =>
        parts.remove(if parts.status(radio) is :lent(_) { "car" } else { "bus" })
    }
  } catch _ {}
}

fn cost_of_saving_after_each(calls: [Call], other_values: Size) -> Int {
  var parts = garage()
  for name in numbered(other_values) { parts.declare(name, Shape.solid(), "") }
  var last_point = parts.save()
  sim.bytes_allocated(
    () => for call in calls {
      make_call(edit parts, call, last_point)
      last_point = parts.save()
    }
  )
}

test "once they're saved, values that stay declared add nothing to later points" (
  calls: List<Call>,
) {
  expect cost_of_saving_after_each(calls, 100) == cost_of_saving_after_each(calls, 0)
}

fn cost_of_declaring(count: Size) -> Int {
  var parts = PartMap<Text>.new()
  parts.go_back(parts.save())
  sim.bytes_allocated(() => for name in numbered(count) { parts.declare(name, Shape.solid(), "") })
}

// An isolated task copies a Frozen each time that it's edited, as JavaScript does.
test "a declaration doesn't copy the others, even in an isolated task" {
  expect tasks.isolated(() => cost_of_declaring(2_000)) <= 30 * cost_of_declaring(100)
}
