// A tree of marks on nested paths. A mark on a whole stands for all of its parts.
//
// The tree has a node only where there's a mark, or on the way to one. So a whole is expanded only
// while something marks its parts separately, and any branch that exists leads to a mark.
//
// A function that has a `proved require` is `internal`. If it were `pub`, each user's release would
// have to prove that again for its own tags.

import ./core/peak { Peak }
import ./core/real_paths { max_list_size }
import ./core/shape { Parts, leads_somewhere }

pub type Marks<Mark: Owned + Copy> {
  pub readonly here: List<Mark>,
  pub readonly parts: Map<Text, Marks<Mark>>,
  peak: Peak = Peak.new(),
}
  // A part that has no marks in it is always folded away.
  claim every _, part in @parts { part.here.size > 0 or part.parts.size > 0 }

pub fn Marks.new() -> Marks<Mark> {
  claim result.is_empty()
  claim every path: List<Text> { result.at(path).is_empty() and result.cover(path) is none }

  Marks { here: [], parts: Map() }
}

internal fn Marks.of(take here: List<Mark>, take parts: Map<Text, Marks<Mark>>) -> Marks<Mark> {
  proved require every _, part in parts { not part.is_empty() }

  Marks { here, parts }
}

pub fn Marks.is_empty(self) -> Bool { @here.is_empty() and @parts.is_empty() }

// Says whether the whole has a mark of its own.
pub fn Marks.is_marked(self) -> Bool { not @here.is_empty() }

// Returns the tree of the marks that are on one part or inside it, if there are any.
pub fn Marks.branch(self, name: Text) -> read Marks<Mark>? {
  from self

  @parts.get(name)
}

// Returns the tree that describes one part, or none if nothing marks any of it. A marked whole
// stands in for each of its parts.
pub fn Marks.enter(self, name: Text) -> read Marks<Mark>? {
  from self

  claim identical(result, @within([name]))

  if @is_marked() { self } else { @parts.get(name) }
}

// Adds the names of the parts that `enter` has a tree of their own for.
pub fn Marks.add_expanded_names(self, edit names: Set<Text>) {
  claim every name: Text {
    names.has(name) == ((old names).has(name) or (not @is_marked() and @parts.has(name)))
  }

  if @is_marked() { return }
  for name, _ in @parts { names.add(name) }
}

// Returns the marks that are on exactly this path, oldest first.
pub fn Marks.on(self, path: [Text]) -> [Mark] {
  from self

  claim terminates
  claim identical(result, @at(path))

  if path.is_empty() { return @here }
  part = @parts.get(path[0]) else return []
  part.on(path[1..])
}

// Returns a marked path that is this one, an ancestor or a descendant, if there is any. Nothing
// above the result is marked.
pub fn Marks.find_overlap(self, path: [Text]) -> List<Text>? {
  var found = try @find_overlap_reversed(path)
  found.reverse()
  found
}

// Returns that path with its innermost name first, so that each level adds its name in one step.
fn Marks.find_overlap_reversed(self, path: [Text]) -> List<Text>? {
  spec found = (result else []).reversed()

  claim terminates
  claim if result is not none {
    overlap(found, path) and @at(found).size > 0 and identical(@cover(found), some(@at(found)[0]))
  }

  claim if result is not none and (found.is_prefix_of(path) or @cover(path) is not none) {
    identical(@cover(path), @cover(found))
  }

  claim if result is not none {
    every outer: List<Text> {
      if outer.is_prefix_of(path) and @at(outer).size > 0 { found.is_prefix_of(outer) }
    }
  }

  claim if result is not none {
    every outer: List<Text> {
      if outer.is_prefix_of(found) and @cover(outer) is not none { outer == found }
    }
  }

  claim if result is none {
    every other: List<Text> {
      if overlap(other, path) { @at(other).is_empty() and @cover(other) is none }
    }
  }

  claim if path.is_empty() and not @is_empty() { result is not none }
  claim (result is none) == @is_clear(path)

  if @is_marked() { return [] }
  if @parts.is_empty() { return none }

  // Once the path has ended, any branch will do.
  (name, rest) = if path.is_empty() { (@parts.key_at(0), path) } else { (path[0], path[1..]) }
  var names = try (try @parts.get(name)).find_overlap_reversed(rest)
  names.push(name)
  names
}

// Returns the way from a path down to one of its descendants that's marked, if there is any.
pub fn Marks.find_below(self, path: [Text]) -> List<Text>? {
  claim terminates
  claim if result is some(inner) { inner.size > 0 and @at(path + inner).size > 0 }
  claim if result is none {
    every other: List<Text> {
      if path.is_prefix_of(other) and other != path { @at(other).is_empty() }
    }
  }

  if not path.is_empty() { return (try @parts.get(path[0])).find_below(path[1..]) }
  if @parts.is_empty() { return none }
  var names = try @parts.value_at(0).find_overlap([])
  names.insert(0, @parts.key_at(0))
  names
}

// Adds every mark that's on this path, an ancestor or a descendant to a list.
pub fn Marks.collect_overlaps(self, path: [Text], edit found: List<Mark>) {
  spec first = old found.size

  claim terminates
  claim (old found).is_prefix_of(found)
  claim every index in first..found.size { @has_overlapping(path, found[index]) }
  claim every other: List<Text> {
    if overlap(other, path) {
      every mark in @at(other) { includes(found, mark) }
    }
  }

  found.extend(@here)
  if path.is_empty() {
    for _, part in @parts {
      // What's been added is the whole's marks, and those of the parts that are done.
      invariant (old found + @here).is_prefix_of(found)
      invariant every index in first..found.size { @has_overlapping(path, found[index]) }
      invariant every other: List<Text> {
        if other.size > 0 and not _rest.has(other[0]) {
          every mark in @at(other) { includes(found, mark) }
        }
      }

      part.collect_overlaps(path, edit found)
    }
  } else if @parts.get(path[0]) is some(part) {
    part.collect_overlaps(path[1..], edit found)
  }
}

pub fn Marks.add(edit self, path: [Text], take mark: Mark) {
  decreases path.size
  claim terminates
  claim not @is_empty()
  claim every depth: Size {
    if (old self).fits_in(depth) and path.size <= depth { @fits_in(depth) }
  }

  claim if (old self).never_nests() and (old self).is_clear(path) { @never_nests() }
  claim identical(@at(path), (old self).at(path) + [old mark])
  claim every other: List<Text> { other == path or identical(@at(other), (old self).at(other)) }
  claim every other: List<Text> {
    path.is_prefix_of(other) or identical(@cover(other), (old self).cover(other))
  }

  claim every other: List<Text> {
    if path.is_prefix_of(other) and (old self).cover(other) is none {
      identical(@cover(other), some(old mark))
    }
  }

  if path.is_empty() { return @here.push(mark) }

  // allow(deep-input): a map only marks declared paths, so this goes no deeper than a shape does.
  @parts.get_or_insert(path[0], Marks.new()).add(path[1..], mark)
}

// Removes one of the marks that are on exactly this path, and keeps the others in order.
internal fn Marks.remove(edit self, path: [Text], index: Size) -> Mark {
  proved require index < @at(path).size
  claim terminates
  claim every depth: Size {
    if (old self).fits_in(depth) { @fits_in(depth) }
  }

  claim identical(result, (old self).at(path)[index])
  claim identical(@at(path), (old self).at(path).without(index))
  claim every other: List<Text> { other == path or identical(@at(other), (old self).at(other)) }

  if path.is_empty() { return @here.remove(index) }
  edit part = @parts[path[0]]
  mark = part.remove(path[1..], index)
  if part.is_empty() { fold_away(edit @parts, edit @peak, path[0]) }
  mark
}

// Removes the marks from each path that another tree marks too.
pub fn Marks.subtract(edit self, other: Marks<Mark>) {
  claim terminates
  claim every depth: Size {
    if (old self).fits_in(depth) { @fits_in(depth) }
  }

  claim @is_difference_of(old self, other)

  if other.is_marked() { @here.clear() }
  for name, theirs in other.parts {
    invariant every depth: Size {
      if (old self).fits_in(depth) { @fits_in(depth) }
    }

    invariant every path: List<Text> {
      if other.at(path).size > 0 and (path.is_empty() or not _rest.has(path[0])) {
        @at(path).is_empty()
      } else {
        identical(@at(path), (old self).at(path))
      }
    }

    edit part = @parts.get(name) else continue
    part.subtract(theirs)
    if part.is_empty() { fold_away(edit @parts, edit @peak, name) }
  }
}

// Unmarks the part at a path and all that's in it. A mark on an ancestor moves down to that
// ancestor's other parts. `declared` is the parts of this whole, and has to include the path.
internal fn Marks.clear(edit self, path: [Text], declared: Parts) {
  proved require leads_somewhere(declared, path)
  claim terminates
  claim every depth: Size {
    if (old self).fits_in(depth) and path.size <= depth { @fits_in(depth) }
  }

  claim if (old self).never_nests() { @never_nests() }
  claim every other: List<Text> {
    if overlap(other, path) { @cover(other) is none }
  }

  claim every other: List<Text> {
    if @at(other).size > 0 {
      (old self).at(other).size > 0 or (other.size > 0 and leads_somewhere(declared, other))
    }
  }

  claim every other: List<Text> {
    if @cover(other) is not none
        or (not overlap(other, path) and leads_somewhere(declared, other)) {
      identical(@cover(other), (old self).cover(other))
    }
  }

  if path.is_empty() {
    self = Marks.new()
    return
  }

  if @is_marked() { @expand(declared) }
  edit part = @parts.get(path[0]) else return
  part.clear(path[1..], declared[path[0]].parts.value)
  if part.is_empty() { fold_away(edit @parts, edit @peak, path[0]) }
}

// Removes the branch of a part that has no marks left.
fn fold_away<Mark: Owned + Copy>(edit parts: Map<Text, Marks<Mark>>, edit peak: Peak, name: Text) {
  should_shrink = peak.should_shrink_from(parts.size)
  parts.swap_remove(name)
  if should_shrink { parts.shrink_to_fit() }
}

// Replaces the marks on a whole with the same marks on each of its parts.
fn Marks.expand(edit self, declared: Parts) {
  proved require @is_marked()
  claim not @is_marked()
  claim every name: Text { @parts.has(name) == declared.has(name) }
  claim every _, part in @parts { identical(part.here, old @here) and part.parts.is_empty() }

  var parts = Map<Text, Marks<Mark>>()
  for name, _ in declared { parts[name] = Marks { here: @here, parts: Map() } }
  self = Marks { here: [], parts }
}

// Returns the parts of a part that a tree has a branch for, given those of the whole.
pub fn parts_of_held(declared: Parts, name: Text) -> read Parts {
  from declared

  (declared.get(name) else panic("only declared parts are held")).parts.value
}

// Whether two paths are the same, or one is an ancestor of the other.
pub spec fn overlap(a: [Text], b: [Text]) -> Bool { a.is_prefix_of(b) or b.is_prefix_of(a) }

// The marks on exactly this path.
pub spec fn Marks.at(self, path: [Text]) -> [Mark] {
  if path.is_empty() { return @here }
  part = @parts.get(path[0]) else return []
  part.at(path[1..])
}

// The first mark on the way down to a path, including those on the path itself.
pub spec fn Marks.cover(self, path: [Text]) -> Mark? {
  claim if @at(path).size > 0 { result is not none }

  if @here.size > 0 { return @here[0] }
  if path.is_empty() { return none }
  (try @parts.get(path[0])).cover(path[1..])
}

// The tree that's reached by entering each of a path's names in turn.
pub spec fn Marks.within(self, path: [Text]) -> Marks<Mark>? {
  claim identical(result?.here.first(), @cover(path))

  if @here.size > 0 or path.is_empty() { return self }
  (try @parts.get(path[0])).within(path[1..])
}

// Whether the tree within a path has a tree of its own for this part.
pub spec fn Marks.expands(self, path: [Text], name: Text) -> Bool {
  @within(path) is some(tree) and tree.here.is_empty() and tree.parts.has(name)
}

// How many of a path's names lead to the mark that covers it.
pub spec fn Marks.cover_depth(self, path: [Text]) -> Int {
  claim 0 <= result <= path.size
  claim if @cover(path) is not none { @at(path[..result]).size > 0 }
  claim identical(@cover(path), @at(path[..result]).first())

  if @here.size > 0 or path.is_empty() { return 0 }
  part = @parts.get(path[0]) else return 0
  1 + part.cover_depth(path[1..])
}

// Whether nothing marks a path, an ancestor or a descendant.
pub spec fn Marks.is_clear(self, path: [Text]) -> Bool {
  if path.is_empty() { return @here.is_empty() and @parts.is_empty() }
  @here.is_empty() and if @parts.get(path[0]) is some(part) { part.is_clear(path[1..]) }
}

// A marked path that overlaps this one, if there is any.
pub spec fn Marks.marked_path(self, path: [Text]) -> [Text] {
  claim @is_clear(path) or (overlap(result, path) and @at(result).size > 0)

  if @here.size > 0 or @parts.is_empty() { return [] }
  index = if path.is_empty() { 0 } else { @parts.position(path[0]) else 0 }
  [@parts.key_at(index)] + @parts.value_at(index).marked_path(path[min(1, path.size)..])
}

// Whether this mark is on a path, an ancestor or a descendant.
pub spec fn Marks.has_overlapping(self, path: [Text], mark: Mark) -> Bool {
  if includes(@here, mark) { return true }
  if path.is_empty() {
    return any _, part in @parts { part.has_overlapping(path, mark) }
  }

  @parts.get(path[0]) is some(part) and part.has_overlapping(path[1..], mark)
}

// Whether a tree has the marks of another, except on the paths that a third one marks.
pub spec fn Marks.is_difference_of(self, all: Marks<Mark>, removed: Marks<Mark>) -> Bool {
  every path: List<Text> {
    if removed.at(path).is_empty() {
      identical(@at(path), all.at(path))
    } else {
      @at(path).is_empty()
    }
  }
}

// Whether no path in the tree has more names than this.
pub spec fn Marks.fits_in(self, depth: Int) -> Bool {
  every _, part in @parts { depth > 0 and part.fits_in(depth - 1) }
}

// Whether each mark is the only one on its path, and has none below it.
pub spec fn Marks.never_nests(self) -> Bool {
  if @here.size > 0 { return @here.size == 1 and @parts.is_empty() }
  every _, part in @parts { part.never_nests() }
}

pub spec fn includes<T: Exact>(items: [T], wanted: T) -> Bool {
  any item in items { identical(item, wanted) }
}

// A mark that covers a whole covers everything in it.
pub proof fn Marks.covers_inside(self, outer: [Text], inner: [Text]) {
  require outer.is_prefix_of(inner)
  claim if @cover(outer) is not none { identical(@cover(inner), @cover(outer)) }

  if outer.size > 0 and @parts.get(outer[0]) is some(part) {
    part.covers_inside(outer[1..], inner[1..])
  }
}

pub proof fn Marks.enters_in_turn(self, path: [Text], name: Text) {
  claim identical(@within(path + [name]), @within(path)?.within([name]))

  if path.size > 0 and @parts.get(path[0]) is some(part) { part.enters_in_turn(path[1..], name) }
}

// Any branch that exists leads to a mark.
pub proof fn Marks.has_marks_within(self, path: [Text]) {
  require path.size > 0 or not @is_empty()
  claim @within(path) is none or not @is_clear(path)

  if path.size > 0 and @parts.get(path[0]) is some(part) { part.has_marks_within(path[1..]) }
}

// Where the tree has no branch, nothing is covered.
pub proof fn Marks.covers_nothing_past_its_end(self, outer: [Text], inner: [Text]) {
  require outer.is_prefix_of(inner)
  claim if @within(outer) is none { @cover(inner) is none }

  if outer.size > 0 and @parts.get(outer[0]) is some(part) {
    part.covers_nothing_past_its_end(outer[1..], inner[1..])
  }
}

pub proof fn Marks.covers_unexpanded_alike(self, outer: [Text], inner: [Text]) {
  require outer.is_prefix_of(inner) and outer.size < inner.size
  claim @expands(outer, inner[outer.size]) or identical(@cover(inner), @cover(outer))

  if outer.size > 0 and @parts.get(outer[0]) is some(part) {
    part.covers_unexpanded_alike(outer[1..], inner[1..])
  }
}

pub proof fn Marks.marked_path_fits(self, path: [Text], depth: Int) {
  require @fits_in(depth) and depth >= 0
  claim @marked_path(path).size <= depth

  if not @parts.is_empty() {
    spec index = if path.is_empty() { 0 } else { @parts.position(path[0]) else 0 }
    @parts.value_at(index).marked_path_fits(path[min(1, path.size)..], depth - 1)
  }
}

pub proof fn Marks.covers_nothing_that_is_clear(self, outer: [Text], inner: [Text]) {
  require outer.is_prefix_of(inner)
  claim if @is_clear(outer) { @cover(inner) is none }

  if outer.size > 0 and @parts.get(outer[0]) is some(part) {
    part.covers_nothing_that_is_clear(outer[1..], inner[1..])
  }
}

pub proof fn Marks.marks_are_covers(self, path: [Text]) {
  require @never_nests()
  claim every mark in @at(path) { identical(@cover(path), some(mark)) }

  if path.size > 0 and @parts.get(path[0]) is some(part) { part.marks_are_covers(path[1..]) }
}

// Whether a mark is on some real path of at most `depth` names that overlaps this one.
pub spec fn Marks.is_on_a_path(self, path: [Text], mark: Mark, depth: Int) -> Bool {
  any held: List<Text> {
    held.size <= depth and overlap(held, path) and includes(@at(held), mark)
  }
}

pub proof fn Marks.overlapping_has_a_path(self, path: [Text], mark: Mark, depth: Int) {
  require @has_overlapping(path, mark) and @fits_in(depth) and 0 <= depth <= max_list_size
  claim @is_on_a_path(path, mark, depth)

  if not includes(@here, mark) {
    spec rest = if path.is_empty() { path } else { path[1..] }
    prove every name, part in @parts {
      if (path.is_empty() or path[0] == name) and part.has_overlapping(rest, mark) {
        @is_on_a_path(path, mark, depth)
      }
    } by {
      part.overlapping_has_a_path(rest, mark, depth - 1)
      prove every held: List<Text> {
        if held.size < depth and overlap(held, rest) and includes(part.at(held), mark) {
          @is_on_a_path(path, mark, depth)
        }
      } by {
        prove overlap([name] + held, path) and includes(@at([name] + held), mark)
      }
    }
  }
}
