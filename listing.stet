// Reports on a map: the status of a part, its entries, and the operations that hold it.

part of movable_parts

// A whole has the status of its parts if they all agree, and is `mixed` otherwise.
pub type Status = present | taken | lent(Mode) | mixed

// A part that's alike all the way through, so its status is never `mixed`.
pub data Entry { path: List<Text>, status: Status }

pub fn PartMap.status(self, path: [Text]) -> Status fails Mistake {
  if path.is_empty() { fail Mistake.unknown_path(path) }
  parts = parts_at(@values, path) else fail Mistake.unknown_path(path)
  @cursor(path).status(parts)
}

// Describes a part, or by default every value, in the order of declaration. A whole has one entry
// if its parts agree, and is replaced by their entries if they differ.
pub fn PartMap.entries(self, path: [Text] = []) -> List<Entry> fails Mistake {
  parts = parts_at(@values, path) else fail Mistake.unknown_path(path)
  var entries = List<Entry>(), here = copy path
  @cursor(path).list(parts, edit here, edit entries)
  entries
}

// Returns every take and loan that still holds some of a part, or by default of any value, oldest
// first. These are all the reasons why it can't be taken.
pub fn PartMap.holds(self, path: [Text] = []) -> List<Operation<Tag>> fails Mistake {
  if parts_at(@values, path) is none { fail Mistake.unknown_path(path) }
  var holds = List<Frozen<Operation<Tag>>>()
  @taken.collect_overlaps(path, edit holds)
  @exclusive.collect_overlaps(path, edit holds)
  @shared.collect_overlaps(path, edit holds)
  holds.sort_by_int(hold => hold.number)
  holds.dedup_by(hold => hold.number)
  holds.map(hold => hold.value)
}

// One part's place in each of a map's trees, or none where nothing of that kind holds any of it.
type Cursor<Tag: Owned + Copy> {
  taken: read Holds<Tag>?,
  exclusive: read Holds<Tag>?,
  shared: read Holds<Tag>?,
}

fn PartMap.cursor(self, path: [Text]) -> Cursor<Tag> {
  from self

  var cursor = Cursor { taken: @taken, exclusive: @exclusive, shared: @shared }
  for name in path { cursor = cursor.enter(name) }
  cursor
}

fn Cursor.enter(self, name: Text) -> Cursor<Tag> {
  from self

  Cursor {
    taken: @taken?.enter(name),
    exclusive: @exclusive?.enter(name),
    shared: @shared?.enter(name),
  }
}

// Returns the status of the cursor's part, which has these parts.
fn Cursor.status(self, parts: Parts) -> Status {
  if @taken is some(holds) and holds.is_marked() { return :taken }
  if @exclusive is some(holds) and holds.is_marked() { return :lent(:exclusive) }
  if @shared is some(holds) and holds.is_marked() { return :lent(:shared) }
  if @taken is none and @exclusive is none and @shared is none { return :present }

  var agreed: Status? = none
  for name, shape in parts {
    status = @enter(name).status(shape.parts.value)
    if status is :mixed or (agreed is not none and agreed != status) { return :mixed }
    agreed = status
  }

  agreed else panic("a hold below a part is on one of its declared parts")
}

// Adds the entries of the cursor's part, which is at `path` and has these parts.
fn Cursor.list(self, parts: Parts, edit path: List<Text>, edit entries: List<Entry>) {
  // The values of a map aren't parts of any whole, so they're never folded together.
  status = if path.is_empty() { Status.mixed } else { @status(parts) }
  if status is not :mixed { return entries.push(Entry { path, status }) }

  for name, shape in parts {
    path.push(name)
    @enter(name).list(shape.parts.value, edit path, edit entries)
    _ = path.pop()
  }
}
