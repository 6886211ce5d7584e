// Checks that a call's time doesn't grow much faster than its input. Each call is compared with the
// time that its map took to build, so the machine's speed doesn't matter.

import movable_parts { Action, Mistake, PartMap, Shape, Status }

data Sample { title: Text, parts: PartMap<Int>, build_time: Duration }

// A value that has one part at each level, and then two at the bottom, of which one is held.
fn chain(depth: Size, action: Action) -> Sample {
  start = Clock.monotonic()
  var shape = Shape.of(["link", "spare"]), parts = PartMap<Int>.new()
  for _ in 2..depth { shape = Shape.nested([("link", shape)]) }
  parts.declare("link", shape, 0)
  hold(edit parts, action, links(depth))
  Sample { title: "a chain after a {action}", parts, build_time: Clock.monotonic() - start }
}

// A value with two long handles. Each ends in a part that's present, and one whose many parts are
// all missing, but not because of one take.
fn brooms(depth: Size, width: Size) -> Sample {
  start = Clock.monotonic()
  head = Shape.of(List.filled_by(width, index => Text("{index}")))
  var shape = Shape.nested([("link", head), ("spare", Shape.solid())]), parts = PartMap<Int>.new()
  for _ in 1..depth { shape = Shape.nested([("link", shape)]) }
  parts.declare("link", Shape.nested([("left", shape), ("right", shape)]), 0)
  for side in ["left", "right"] {
    path = links(1) + [Text(side)] + links(depth)
    parts.take(path, 0)
    parts.refill(path + ["0"])
    parts.take(path + ["0"], 0)
  }

  Sample { title: "two brooms", parts, build_time: Clock.monotonic() - start }
}

fn links(count: Size) -> List<Text> { List<Text>.filled(count, "link") }

fn hold(edit parts: PartMap<Int>, action: Action, path: [Text]) {
  if action is :lend(mode) { parts.lend(path, mode, 0) } else { parts.take(path, 0) }
}

// Only the time matters here, so the call may fail. It gets several tries, in case the machine is
// busy. `walks` is how many times it has to go through the map.
fn insist_quick<E>(sample: Sample, what: Str, call: fn(edit PartMap<Int>) fails E, walks: Int = 1) {
  var times = List<Duration>()
  for _ in 0..5 {
    var parts = copy sample.parts
    start = Clock.monotonic()
    call(edit parts) catch _ {}
    time = Clock.monotonic() - start
    if time <= sample.build_time * 5 * walks { return }
    times.push(time)
  }

  panic("{what} took {times} on {sample.title}, which was built in {sample.build_time}")
}

fn time_path_calls(sample: Sample, path: [Text]) {
  insist_quick(sample, "has", (edit parts) => { _ = parts.has(path) })
  insist_quick(sample, "why_not_take", (edit parts) => { _ = parts.why_not_take(path) })
  insist_quick(sample, "why_not_lend", (edit parts) => { _ = parts.why_not_lend(path, :shared) })
  insist_quick(sample, "take", (edit parts) => parts.take(path, 0))
  insist_quick(sample, "refill", (edit parts) => parts.refill(path))
  insist_quick(sample, "lend", (edit parts) => { _ = parts.lend(path, :shared, 0) })
  insist_quick(sample, "return_loan", (edit parts) => { _ = parts.return_loan(path, 2) })
  insist_quick(sample, "upgrade", (edit parts) => parts.upgrade(path, 2))
}

fn time_reports(sample: Sample) {
  insist_quick(sample, "status", (edit parts) => { _ = parts.status(["link"]) })
  for path in [links(0), links(1)] {
    insist_quick(sample, "holds", (edit parts) => { _ = parts.holds(path) })
    insist_quick(sample, "entries", (edit parts) => { _ = parts.entries(path) })
  }
}

fn time_branch_calls(sample: Sample) {
  var parts = copy sample.parts
  point = parts.save()
  saved = Sample { ..sample, parts }
  insist_quick(saved, "save", (edit map) => { _ = map.save() })
  insist_quick(saved, "go_back", (edit map) => map.go_back(point))
  insist_quick(saved, "discard", (edit map) => map.discard(point))
  insist_quick(saved, "remove", (edit map) => map.remove("link"))

  // It checks each branch's loans, merges the two, and compares the result with the point.
  insist_quick(saved, "join", (edit map) => { _ = map.join(point) }, walks: 4)
}

// No call may visit the parts that aren't expanded, or the points that it doesn't name.
fn time_unexpanded_joins(width: Size) {
  start = Clock.monotonic()
  var parts = PartMap<Int>.new()
  shape = Shape.of(List.filled_by(width, index => Text("{index}")))
  for name in ["wall", "floor"] { parts.declare(name, shape, 0) }
  intact = parts.save()
  parts.take(["wall"], 0)
  parts.join(intact)
  parts.lend(["floor", "0"], :shared, 0)

  sample = Sample { title: "two wide values", parts, build_time: Clock.monotonic() - start }
  insist_quick(sample, "many joins", (edit map) => {
    for _ in 0..2_000 {
      point = map.save()
      map.refill(["wall"])
      map.take(["wall", "0"], 0)
      if map.join(point) { panic("the wall was already maybe taken") }
      map.go_back(point)
    }
  })
}

// Two parts are lent in turn, so the numbers of one's loans fall between those of the other's.
fn time_loan_search(count: Size) {
  start = Clock.monotonic()
  var parts = PartMap<Int>.new()
  parts.declare("book", Shape.of(["text", "index"]), 0)
  index_loans = List.filled_by(count, reader => {
    parts.lend(["book", "text"], :shared, reader)
    parts.lend(["book", "index"], :shared, reader)
  })

  sample = Sample { title: "a book with many loans", parts, build_time: Clock.monotonic() - start }
  insist_quick(sample, "looking for each number", (edit map) => {
    for loan in index_loans {
      _ = map.return_loan(["book", "text"], loan) catch _ {}
    }
  })

  insist_quick(sample, "refusing to upgrade each loan", (edit map) => {
    for loan in index_loans {
      map.upgrade(["book", "index"], loan) catch _ {}
    }
  })
}

// Takes each part in order, and asks for the whole's status. Then it lends one part at a time.
fn time_wide_status(width: Size) {
  names = List.filled_by(width, index => Text("{index}"))
  var parts = PartMap<Int>.new()
  parts.declare("wall", Shape.of(names), 0)

  start = Clock.monotonic()
  var asked = copy parts
  for name in names {
    asked.take(["wall", name], 0)
    if asked.why_not_take(["wall"]) is none { panic("the wall isn't whole") }
  }

  sample = Sample { title: "a wide value", parts, build_time: Clock.monotonic() - start }
  insist_quick(sample, "status after each take", (edit map) => {
    for index, name in names {
      map.take(["wall", name], 0)
      insist_status(map, ["wall"], if index + 1 < width { :mixed } else { :taken })
    }
  })

  insist_quick(sample, "status during each loan", (edit map) => {
    for name in names {
      map.lend(["wall", name], :shared, 0)
      insist_status(map, ["wall"], :mixed)
      map.return_loan(["wall", name])
    }
  })
}

fn insist_status(parts: PartMap<Int>, path: [Text], expected: Status) {
  status = parts.status(path) catch _ { panic("the path is declared") }
  if status != expected { panic("{path} is {status}, and should be {expected}") }
}

// Holds these parts in groups, and frees each group in reverse, with a question after each call.
fn hold_and_free(
  edit parts: PartMap<Int>,
  action: Action,
  paths: [List<Text>],
  group_size: Size,
  ask: fn(PartMap<Int>) fails Mistake,
) {
  require group_size > 0

  for group in paths.chunks(group_size) {
    for path in group {
      hold(edit parts, action, path)
      ask(parts)
    }

    for path in reverse group {
      if action is :take { parts.refill(path) } else { parts.return_loan(path) }
      ask(parts)
    }
  }
}

// However a wide whole comes to be partly held, its status is about as quick as a refusal. So is
// that of a whole around it.
fn time_status_against_refusals(width: Size, action: Action, inner: [Text]) {
  brick = Shape.of(["front", "back"])
  wall = Shape.nested(List.filled_by(width, index => (Text("{index}"), brick)))
  var parts = PartMap<Int>.new()
  parts.declare("house", Shape.nested([("wall", wall), ("door", Shape.solid())]), 0)
  hold(edit parts, action, ["house", "door"])

  forward = List.filled_by(width, index => [Text("house"), "wall", "{index}"] + inner)
  for (paths, group_size) in [(forward, width), (forward.reversed(), width), (forward, 1)] {
    for depth in [1, 2] {
      whole = [Text("house"), "wall"].first_items(depth)
      start = Clock.monotonic()
      hold_and_free(edit parts, action, paths, group_size, map => { _ = map.why_not_take(whole) })

      sample = Sample {
        title: "a house after each {action}",
        parts: copy parts,
        build_time: Clock.monotonic() - start,
      }

      insist_quick(sample, "the status of {whole}", (edit map) => {
        hold_and_free(edit map, action, paths, group_size, now => { _ = now.status(whole) })
      })
    }
  }
}

fn main() {
  for action in [Action.take, :lend(:shared), :lend(:exclusive)] {
    time_status_against_refusals(10_000, action, [])
    time_status_against_refusals(10_000, action, ["back"])
  }

  time_wide_status(40_000)
  time_loan_search(30_000)
  time_unexpanded_joins(200_000)
  time_reports(brooms(1_000, 100_000))
  for action in [Action.take, :lend(:shared), :lend(:exclusive)] {
    depth = 100_000
    sample = chain(depth, action)
    for size in [1, depth] { time_path_calls(sample, links(size)) }
    time_reports(sample)
    time_branch_calls(sample)
  }
}
