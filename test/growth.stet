// Checks that a call's time doesn't grow much faster than its input. Each call is compared with
// other work on the same map, so the machine's speed doesn't matter.

import movable_parts { Action, Mistake, PartMap, Shape, Status }

// The work that a call is compared with, and how long that took.
data Baseline { work: Text, time: Duration }
data Sample { title: Text, parts: PartMap<Int>, baseline: Baseline }

fn building_since(start: MonotonicTime) -> Baseline {
  Baseline { work: "building the map", time: Clock.monotonic() - start }
}

// A value that has one part at each level, and then two at the bottom, of which one is held.
fn chain(depth: Size, action: Action) -> Sample {
  start = Clock.monotonic()
  var shape = Shape.of(["link", "spare"]), parts = PartMap<Int>.new()
  for _ in 2..depth { shape = Shape.nested([("link", shape)]) }
  parts.declare("link", shape, 0)
  hold(edit parts, action, links(depth))
  Sample { title: "a chain after a {action}", parts, baseline: building_since(start) }
}

// A value with two long handles. Each ends in a part that's present, and one whose many parts are
// all missing, but not because of one take.
fn brooms(depth: Size, width: Size) -> Sample {
  start = Clock.monotonic()
  head = Shape.of(List.filled_by(width, index => Text("{index}")))
  var shape = Shape.nested([("link", head), ("spare", Shape.solid())]), parts = PartMap<Int>.new()
  for _ in 1..depth { shape = Shape.nested([("link", shape)]) }
  parts.declare("link", Shape.nested([("left", shape), ("right", shape)]), 0)
  for side in ["left", "right"] {
    path = links(1) + [Text(side)] + links(depth)
    parts.take(path, 0)
    parts.refill(path + ["0"])
    parts.take(path + ["0"], 0)
  }

  Sample { title: "two brooms", parts, baseline: building_since(start) }
}

fn links(count: Size) -> List<Text> { List<Text>.filled(count, "link") }

fn hold(edit parts: PartMap<Int>, action: Action, path: [Text]) {
  if action is :lend(mode) { parts.lend(path, mode, 0) } else { parts.take(path, 0) }
}

// Only the time matters here, so the call may fail. It gets several tries, in case the machine is
// busy. `walks` is how many times it has to go through the map.
fn insist_quick<E>(sample: Sample, what: Str, call: fn(edit PartMap<Int>) fails E, walks: Int = 1) {
  var times = List<Duration>()
  for _ in 0..5 {
    var parts = copy sample.parts
    start = Clock.monotonic()
    call(edit parts) catch _ {}
    time = Clock.monotonic() - start
    if time <= sample.baseline.time * 5 * walks { return }
    times.push(time)
  }

  baseline = sample.baseline
  panic("on {sample.title}, {what} took {times}, but {baseline.work} took {baseline.time}")
}

fn time_path_calls(sample: Sample, path: [Text]) {
  insist_quick(sample, "has", (edit parts) => { _ = parts.has(path) })
  insist_quick(sample, "why_not_take", (edit parts) => { _ = parts.why_not_take(path) })
  insist_quick(sample, "why_not_lend", (edit parts) => { _ = parts.why_not_lend(path, :shared) })
  insist_quick(sample, "take", (edit parts) => parts.take(path, 0))
  insist_quick(sample, "refill", (edit parts) => parts.refill(path))
  insist_quick(sample, "lend", (edit parts) => { _ = parts.lend(path, :shared, 0) })
  insist_quick(sample, "return_loan", (edit parts) => { _ = parts.return_loan(path, 2) })
  insist_quick(sample, "upgrade", (edit parts) => parts.upgrade(path, 2))
}

fn time_reports(sample: Sample) {
  insist_quick(sample, "status", (edit parts) => { _ = parts.status(["link"]) })
  for path in [links(0), links(1)] {
    insist_quick(sample, "holds", (edit parts) => { _ = parts.holds(path) })
    insist_quick(sample, "entries", (edit parts) => { _ = parts.entries(path) })
  }
}

fn time_branch_calls(sample: Sample) {
  var parts = copy sample.parts
  point = parts.save()
  saved = Sample { ..sample, parts }
  insist_quick(saved, "save", (edit map) => { _ = map.save() })
  insist_quick(saved, "go_back", (edit map) => map.go_back(point))
  insist_quick(saved, "discard", (edit map) => map.discard(point))
  insist_quick(saved, "remove", (edit map) => map.remove("link"))

  // It checks each branch's loans, merges the two, and compares the result with the point.
  insist_quick(saved, "join", (edit map) => { _ = map.join(point) }, walks: 4)
}

// No call may visit the parts that aren't expanded, or the points that it doesn't name.
fn time_unexpanded_joins(width: Size) {
  start = Clock.monotonic()
  var parts = PartMap<Int>.new()
  shape = Shape.of(List.filled_by(width, index => Text("{index}")))
  for name in ["wall", "floor"] { parts.declare(name, shape, 0) }
  intact = parts.save()
  parts.take(["wall"], 0)
  parts.join(intact)
  parts.lend(["floor", "0"], :shared, 0)

  sample = Sample { title: "two wide values", parts, baseline: building_since(start) }
  insist_quick(sample, "many joins", (edit map) => {
    for _ in 0..2_000 {
      point = map.save()
      map.refill(["wall"])
      map.take(["wall", "0"], 0)
      if map.join(point) { panic("the wall was already maybe taken") }
      map.go_back(point)
    }
  })
}

// Two parts are lent in turn, so the numbers of one's loans fall between those of the other's.
fn time_loan_search(count: Size) {
  start = Clock.monotonic()
  var parts = PartMap<Int>.new()
  parts.declare("book", Shape.of(["text", "index"]), 0)
  index_loans = List.filled_by(count, reader => {
    parts.lend(["book", "text"], :shared, reader)
    parts.lend(["book", "index"], :shared, reader)
  })

  sample = Sample { title: "a book with many loans", parts, baseline: building_since(start) }
  insist_quick(sample, "looking for each number", (edit map) => {
    for loan in index_loans {
      _ = map.return_loan(["book", "text"], loan) catch _ {}
    }
  })

  insist_quick(sample, "refusing to upgrade each loan", (edit map) => {
    for loan in index_loans {
      map.upgrade(["book", "index"], loan) catch _ {}
    }
  })
}

fn insist_status(parts: PartMap<Int>, path: [Text], expected: Status) {
  status = parts.status(path) catch _ { panic("the path is declared") }
  if status != expected { panic("{path} is {status}, and should be {expected}") }
}

// Holds these parts in groups, and frees each group in reverse. After each call it asks a question,
// which is told how many of them are held.
fn hold_and_free(
  edit parts: PartMap<Int>,
  action: Action,
  paths: [List<Text>],
  group_size: Size,
  ask: fn(PartMap<Int>, Int) fails Mistake,
) {
  require group_size > 0

  for group in paths.chunks(group_size) {
    for index, path in group {
      hold(edit parts, action, path)
      ask(parts, index + 1)
    }

    for index, path in reverse group {
      if action is :take { parts.refill(path) } else { parts.return_loan(path) }
      ask(parts, index)
    }
  }
}

// However a wide wall comes to be partly held, its status is right, and about as quick as a
// refusal. So is that of the house around it. `inner` is the part of each brick that's held.
fn time_wide_status(width: Size, action: Action, brick: Shape, inner: [Text]) {
  wall = Shape.nested(List.filled_by(width, index => (Text("{index}"), brick)))
  var parts = PartMap<Int>.new()
  parts.declare("house", Shape.nested([("wall", wall), ("door", Shape.solid())]), 0)
  hold(edit parts, action, ["house", "door"])
  held_status = if action is :lend(mode) { Status.lent(mode) } else { Status.taken }

  forward = List.filled_by(width, index => [Text("house"), "wall", "{index}"] + inner)
  for (paths, group_size) in [(forward, width), (forward.reversed(), width), (forward, 1)] {
    for has_door in [true, false] {
      whole: List<Text> = if has_door { ["house"] } else { ["house", "wall"] }
      start = Clock.monotonic()
      hold_and_free(edit parts, action, paths, group_size, (now, held) => {
        is_refused = now.why_not_take(whole) is not none
        if is_refused != (has_door or held > 0) { panic("why_not_take is wrong about {whole}") }
      })

      sample = Sample {
        title: "a house after each {action}",
        parts: copy parts,
        baseline: Baseline { work: "asking why_not_take instead", time: Clock.monotonic() - start },
      }

      insist_quick(sample, "the status of {whole}", (edit map) => {
        hold_and_free(edit map, action, paths, group_size, (now, held) => {
          expected = if held == width and inner.is_empty() {
            held_status
          } else if has_door or held > 0 {
            Status.mixed
          } else {
            Status.present
          }

          insist_status(now, whole, expected)
        })
      })
    }
  }
}

fn main() {
  for action in [Action.take, :lend(:shared), :lend(:exclusive)] {
    brick = Shape.of(["front", "back"])
    time_wide_status(10_000, action, brick, [])
    time_wide_status(10_000, action, brick, ["back"])
    time_wide_status(40_000, action, Shape.solid(), [])
  }

  time_loan_search(30_000)
  time_unexpanded_joins(200_000)
  time_reports(brooms(1_000, 100_000))
  for action in [Action.take, :lend(:shared), :lend(:exclusive)] {
    depth = 100_000
    sample = chain(depth, action)
    for size in [1, depth] { time_path_calls(sample, links(size)) }
    time_reports(sample)
    time_branch_calls(sample)
  }
}
