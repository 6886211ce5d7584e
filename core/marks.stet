// A tree of marks on nested paths. A mark on a whole stands for all of its parts.
//
// The tree has a node only where there's a mark, or on the way to one. So a whole is expanded only
// while something marks its parts separately, and any branch that exists leads to a mark.

import ./shape { Parts }

pub type Marks<Mark: Owned + Copy> { here: List<Mark>, parts: Map<Text, Marks<Mark>> }

pub fn Marks.new() -> Marks<Mark> { Marks { here: [], parts: Map() } }

pub fn Marks.is_empty(self) -> Bool { @here.is_empty() and @parts.is_empty() }

// Says whether the whole has a mark of its own.
pub fn Marks.is_marked(self) -> Bool { not @here.is_empty() }

// Returns the tree that describes one part, or none if nothing marks any of it. A marked whole
// stands in for each of its parts.
pub fn Marks.enter(self, name: Text) -> read Marks<Mark>? {
  from self

  if @is_marked() { self } else { @parts.get(name) }
}

// Returns the marks that are on exactly this path, oldest first.
pub fn Marks.on(self, path: [Text]) -> [Mark] {
  from self

  if path.is_empty() { return @here }
  part = @parts.get(path[0]) else return []
  part.on(path[1..])
}

// Returns a marked path that is this one, an ancestor or a descendant, if there is any. Nothing
// above the result is marked.
pub fn Marks.find_overlap(self, path: [Text]) -> List<Text>? {
  if @is_marked() { return [] }
  if @parts.is_empty() { return none }

  // Once the path has ended, any branch will do.
  (name, rest) = if path.is_empty() { (@parts.key_at(0), path) } else { (path[0], path[1..]) }
  var found = try (try @parts.get(name)).find_overlap(rest)
  found.insert(0, name)
  found
}

// Adds every mark that's on this path, an ancestor or a descendant to a list.
pub fn Marks.collect_overlaps(self, path: [Text], edit found: List<Mark>) {
  found.extend(@here)
  if path.is_empty() {
    for _, part in @parts { part.collect_overlaps(path, edit found) }
  } else if @parts.get(path[0]) is some(part) {
    part.collect_overlaps(path[1..], edit found)
  }
}

pub fn Marks.add(edit self, path: [Text], take mark: Mark) {
  if path.is_empty() { return @here.push(mark) }
  @parts.get_or_insert(path[0], Marks.new()).add(path[1..], mark)
}

// Removes one of the marks that are on exactly this path, and keeps the others in order.
pub fn Marks.remove(edit self, path: [Text], index: Size) -> Mark {
  if path.is_empty() { return @here.remove(index) }
  edit part = @parts[path[0]]
  mark = part.remove(path[1..], index)
  if part.is_empty() { @parts.swap_remove(path[0]) }
  mark
}

// Unmarks the part at a path and all that's in it. A mark on an ancestor moves down to that
// ancestor's other parts. `declared` is the parts of this whole, and has to include the path.
pub fn Marks.clear(edit self, path: [Text], declared: Parts) {
  if path.is_empty() {
    self = Marks.new()
    return
  }

  if @is_marked() { @expand(declared) }
  edit part = @parts.get(path[0]) else return
  part.clear(path[1..], declared[path[0]].parts.value)
  if part.is_empty() { @parts.swap_remove(path[0]) }
}

// Replaces the marks on a whole with the same marks on each of its parts.
fn Marks.expand(edit self, declared: Parts) {
  var parts = Map<Text, Marks<Mark>>()
  for name, _ in declared { parts[name] = Marks { here: @here, parts: Map() } }
  self = Marks { here: [], parts }
}
