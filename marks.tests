import ./core/shape { Shape }

fn car() -> Parts {
  Map.of_pairs([("engine", Shape.of(["piston", "valve"])), ("radio", Shape.solid())])
}

test "a mark overlaps its ancestors and descendants, but not its siblings" {
  var marks = Marks<Int>.new()
  marks.add(["engine"], 1)
  expect marks.on(["engine"]) == [1] and marks.on([]).is_empty()
  expect marks.find_overlap([]) == ["engine"]
  expect marks.find_overlap(["engine"]) == ["engine"]
  expect marks.find_overlap(["engine", "valve"]) == ["engine"]
  expect marks.find_overlap(["radio"]) is none
}

test "a whole is expanded only along the path that's cleared" {
  var marks = Marks<Int>.new()
  marks.add([], 1)
  marks.clear(["radio"], car())
  expect marks.parts.keys() == ["engine"] and marks.parts["engine"].parts.is_empty()

  marks.clear(["engine", "valve"], car())
  expect marks.on(["engine"]).is_empty() and marks.on(["engine", "piston"]) == [1]
  expect marks.find_overlap(["engine", "valve"]) is none
}

test "the tree folds away when its last mark is cleared" {
  var marks = Marks<Int>.new()
  marks.add(["engine", "piston"], 1)
  marks.add(["engine", "valve"], 2)
  marks.clear(["engine", "piston"], car())
  expect marks.find_overlap([]) == ["engine", "valve"]
  marks.clear(["engine", "valve"], car())
  expect marks.is_empty()
}
