// Reports on a map: the status of a part, its entries, and the operations that hold it.

part of movable_parts

// A whole has the status of its parts if they all agree, and is `mixed` otherwise. A part is
// `maybe_taken` if it's missing on just some of the branches that have been joined.
pub type Status = present | taken | maybe_taken | lent(Mode) | mixed

// A part that's alike all the way through, so its status is never `mixed`.
pub data Entry { path: List<Text>, status: Status }

pub fn PartMap.status(self, path: [Text]) -> Status fails Mistake {
  claim succeeds == @is_declared(path)
  claim if fails Mistake(mistake) { mistake == :unknown_path(path) }
  claim if succeeds and @paths_fit_in_lists() { @has_status(path, result) }

  // A status never misleads me about what I can take or lend.
  claim if succeeds and @paths_fit_in_lists() {
    @can_take(path) == (result is :present)
      and (result is :mixed or @can_share(path) == (result is :present | :lent(:shared)))
  }

  if path.is_empty() { fail Mistake.unknown_path(path) }
  parts = parts_at(@declared.shapes(), path) else fail Mistake.unknown_path(path)
  proof if @paths_fit_in_lists() { @status_decides_use(path) }
  var trail = List<Text>()
  @cursor(path).status(parts, edit trail)
}

// Describes a part, or by default every value, in the order of declaration. A whole has one entry
// if its parts agree, and is replaced by their entries if they differ.
pub fn PartMap.entries(self, path: [Text] = []) -> List<Entry> fails Mistake {
  claim succeeds == (path.is_empty() or @is_declared(path))
  claim if fails Mistake(mistake) { mistake == :unknown_path(path) }
  claim if succeeds and @paths_fit_in_lists() {
    every entry in result { @is_entry_of(path, entry) }
  }

  // Each smallest part is in exactly one entry.
  claim if succeeds { @lists_all_of(path, result) }
  claim if succeeds {
    every later in 0..result.size {
      every earlier in 0..later { not overlap(result[earlier].path, result[later].path) }
    }
  }

  claim if succeeds { @is_in_declared_order(result, 0) }

  parts = parts_at(@declared.shapes(), path) else fail Mistake.unknown_path(path)
  var entries = List<Entry>(), here = copy path
  @cursor(path).list(parts, [], edit here, edit entries)
  entries
}

// Returns every take and loan that still holds some of a part, or by default of any value, oldest
// first. These are all the reasons why it can't be taken.
pub fn PartMap.holds(self, path: [Text] = []) -> List<Operation<Tag>> fails Mistake {
  claim succeeds == (path.is_empty() or @is_declared(path))
  claim if fails Mistake(mistake) { mistake == :unknown_path(path) }
  claim if succeeds {
    every operation: Operation<Tag> {
      includes(result, operation) == @is_partly_held_by(path, operation)
    }
  }

  claim if succeeds { result.strictly_sorted((a, b) => a.number < b.number) }
  claim if succeeds and not path.is_empty() { result.is_empty() == @can_take(path) }

  if parts_at(@declared.shapes(), path) is none { fail Mistake.unknown_path(path) }
  var takes = List<Take<Tag>>()
  @taken.collect_overlaps(path, edit takes)
  var holds = takes.map(hold => hold.operation)
  @exclusive.collect_overlaps(path, edit holds)
  @shared.collect_overlaps(path, edit holds)
  prove every index, hold in holds {
    @is_partly_held_by(path, hold.value) and @has_done(hold.value)
  } by {
    if index < takes.size {
      @found_take_is_in_force(path, takes[index])
    } else {
      @found_loan_is_in_force(path, hold)
    }
  }

  prove every held: List<Text> {
    if overlap(held, path) and @taken_by(held) is some(hold) { includes(holds, hold) }
  } by {
    prove overlap(held[..@taken.cover_depth(held)], path)
  }

  spec found = holds
  kept = oldest_first(holds)
  prove every hold in kept {
    @is_partly_held_by(path, hold.value) and @has_done(hold.value)
  }

  prove every hold in found {
    any other in kept { identical(other.value, hold.value) }
  }

  proof if kept.size > 0 { @hold_blocks_take(path, kept[0].value) }
  kept.map(hold => hold.value)
}

// One part's place in each of a map's trees, or none where nothing of that kind holds any of it.
type Cursor<Tag: Owned + Copy> {
  taken: read Takes<Tag>?,
  exclusive: read Loans<Tag>?,
  shared: read Loans<Tag>?,
  // Only proofs need to know which part of which map that is.
  map: ProofOnly<PartMap<Tag>>,
  path: ProofOnly<List<Text>>,
}
  claim has_real_names(@path)
  claim identical(@taken, @map.taken.within(@path))
  claim identical(@exclusive, @map.exclusive.within(@path))
  claim identical(@shared, @map.shared.within(@path))

fn PartMap.cursor(self, path: [Text]) -> Cursor<Tag> {
  from self

  claim identical(result.map, self) and result.path == path

  var cursor = Cursor {
    taken: @taken,
    exclusive: @exclusive,
    shared: @shared,
    map: proof_only(self),
    path: proof_only([]),
  }

  for name in path { cursor = cursor.enter(name) }
  cursor
}

fn Cursor.enter(self, name: Text) -> Cursor<Tag> {
  from self

  claim identical(result.map, @map) and identical(result.path, @path + [name])

  // In each tree, one more step leads to where the longer path does.
  proof {
    @map.taken.enters_in_turn(@path, name)
    @map.exclusive.enters_in_turn(@path, name)
    @map.shared.enters_in_turn(@path, name)
  }

  Cursor {
    taken: @taken?.enter(name),
    exclusive: @exclusive?.enter(name),
    shared: @shared?.enter(name),
    map: @map,
    path: proof_only(@path + [name]),
  }
}

// Returns the status of the cursor's part, if one mark holds all of it.
fn Cursor.held_status(self) -> Status? {
  claim (result else :present) == @map.status_of_solid(@path) and result != :present

  if @taken is some(takes) and takes.here.first() is some(hold) {
    return if hold.is_maybe { :maybe_taken } else { :taken }
  }

  if @exclusive is some(loans) and loans.is_marked() { return :lent(:exclusive) }
  if @shared is some(loans) and loans.is_marked() { return :lent(:shared) }
  none
}

// Returns the status of the cursor's part, which has these parts. If that's mixed, `trail` gets the
// way down to the deepest mixed part that was seen, innermost name first.
fn Cursor.status(self, parts: Parts, edit trail: List<Text>) -> Status {
  proved require @has_parts(parts) and @path.size > 0 and trail.is_empty()
  claim if @map.paths_fit_in_lists() { @map.has_status(@path, result) }
  claim if parts.is_empty() { result is not :mixed }
  claim is_trail_in(parts, trail) and (trail.is_empty() or result is :mixed)
  claim if @map.paths_fit_in_lists() { @map.is_mixed_along(@path, trail) }

  proof @tells_status_where_it_ends()
  if @held_status() is some(status) { return status }
  if @taken is none and @exclusive is none and @shared is none { return :present }

  // One kind of hold is in some of the parts but not in all, so there's no need to find which.
  if skips_a_part(@taken, parts)
      or skips_a_part(@exclusive, parts)
      or skips_a_part(@shared, parts) {
    proof if @map.paths_fit_in_lists() { @skipped_part_differs(parts) }
    return :mixed
  }

  var agreed: Status? = none
  for name, shape in parts {
    invariant if agreed is some(so_far) and @map.paths_fit_in_lists() {
      so_far is not :mixed and @map.is_only(@path, so_far)
    }

    invariant every done, _ in parts {
      if not _rest.has(done) {
        agreed is some(so_far)
          and if @map.paths_fit_in_lists() { @map.is_all(@path + [done], so_far) }
      }
    }

    proof @leads_to_part(parts, name)
    status = @enter(name).status(shape.parts.value, edit trail)
    proof @map.part_limits_whole(@path, @path + [name], status)
    if status is :mixed { trail.push(name) }
    if status is :mixed or (agreed is not none and agreed != status) { return :mixed }
    agreed = status
  }

  proof if agreed is some(all) { @parts_decide(parts, all) }
  agreed else panic("a hold below a part is on one of its declared parts")
}

// Says whether there's a tree for a whole, and it has fewer branches than the whole has parts.
fn skips_a_part<Mark: Owned + Copy>(tree: read Marks<Mark>?, parts: Parts) -> Bool {
  tree is some(marks) and marks.parts.size < parts.size
}

// Adds the entries of the cursor's part, which is at `path` and has these parts. `known` is what's
// left here of an ancestor's trail, which saves each level from searching for the same difference
// again.
fn Cursor.list(
  self,
  parts: Parts,
  known: [Text],
  edit path: List<Text>,
  edit entries: List<Entry>,
) {
  proved require @has_parts(parts) and path == @path and is_trail_in(parts, known)
  proved require if @map.paths_fit_in_lists() { @map.is_mixed_along(@path, known) }
  spec first = old entries.size

  claim path == old path and (old entries).is_prefix_of(entries)
  claim every index in first..entries.size { @path.is_prefix_of(entries[index].path) }
  claim if @map.paths_fit_in_lists() {
    every index in first..entries.size { @map.is_entry_of(@path, entries[index]) }
  }

  claim @map.lists_all_of(@path, entries)
  claim @map.is_in_declared_order(entries, first)

  // The values of a map aren't parts of any whole, so they're never folded together.
  is_expanded = path.is_empty() or not known.is_empty()
  var found = List<Text>()
  status = if is_expanded { Status.mixed } else { @status(parts, edit found) }
  if status is not :mixed { return entries.push(Entry { path, status }) }

  trail = if is_expanded { known } else { found[..] }
  for name, shape in parts {
    invariant path == @path and (old entries).is_prefix_of(entries)
    invariant every index in first..entries.size {
      @path.is_prefix_of(entries[index].path)
        and entries[index].path.size > @path.size
        and parts.has(entries[index].path[@path.size])
        and not _rest.has(entries[index].path[@path.size])
    }

    invariant every done, _ in parts {
      if not _rest.has(done) { @map.lists_all_of(@path + [done], entries) }
    }

    spec next = entries.size
    proof @leads_to_part(parts, name)
    path.push(name)
    below = if trail.last() == name { trail[..trail.size - 1] } else { [] }
    @enter(name).list(shape.parts.value, below, edit path, edit entries)
    _ = path.pop()
    prove every earlier in first..next, later in next..entries.size {
      leads_earlier(@map.declared.shapes(), entries[earlier].path, entries[later].path)
    } by {
      forks_in_order(
        @map.declared.shapes(),
        @path,
        parts,
        entries[earlier].path,
        entries[later].path,
      )
    }
  }

  proof @parts_list_whole(parts, entries)
}
