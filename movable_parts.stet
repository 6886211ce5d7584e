// Tracks which parts of a structured value are present, taken or lent out, and explains why a part
// can't be used.
//
// A path is a list of names: that of a declared value, and then one for each level of its parts.

pub module

part refusal

import ./core/marks { Marks }
import ./core/shape { Parts, parts_at }

pub type Shape = shape.Shape
pub type RepeatedName = shape.RepeatedName

// One take can come to mark many parts, which share its record.
type Holds<Tag: Owned + Copy> = Marks<Frozen<Operation<Tag>>>

// A Tag is what the caller wants to be told about an operation when it causes a refusal.
pub type PartMap<Tag: Owned + Copy> {
  values: Parts,
  declarations: Map<Text, Operation<Tag>>,
  taken: Holds<Tag>,
  last_number: Int,
}

pub fn PartMap.new() -> PartMap<Tag> {
  PartMap { values: Map(), declarations: Map(), taken: Marks.new(), last_number: 0 }
}

// Adds a value, with all of its parts present. It's refused if the name is in use.
pub fn PartMap.declare(edit self, name: Text, shape: Shape, take tag: Tag) fails Refusal<Tag> {
  if @declarations.get(name) is some(earlier) {
    fail Refusal { action: :declare, path: [name], cause: earlier, held: [name] }
  }

  @declarations[name] = @next_operation(:declare, [name], tag)
  @values[name] = shape
}

// Takes a part, and all that's in it. It's refused if any of that is missing.
pub fn PartMap.take(edit self, path: [Text], take tag: Tag) fails Refusal<Tag> | Mistake {
  @check(:take, path)
  operation = @next_operation(:take, path, tag)
  @taken.add(path, Frozen.of(operation))
}

// Makes a part present again, with all that's in it. If it was taken as part of a larger whole, the
// rest of that stays missing.
pub fn PartMap.refill(edit self, path: [Text]) fails Refusal<Tag> | Mistake {
  @check(:refill, path)
  if @taken.find_overlap(path) is none { fail Mistake.nothing_missing(path) }
  @taken.clear(path, @values)
}

// Says whether a path names a declared value or one of its parts.
pub fn PartMap.has(self, path: [Text]) -> Bool {
  not path.is_empty() and parts_at(@values, path) is not none
}

fn PartMap.check(self, action: Action, path: [Text]) fails Refusal<Tag> | Mistake {
  if not @has(path) { fail Mistake.unknown_path(path) }
  if action is :take and @taken.find_overlap(path) is some(held) {
    fail Refusal { action, path, cause: @taken.on(held)[0].value, held }
  }
}

fn PartMap.next_operation(
  edit self,
  action: Action,
  path: [Text],
  take tag: Tag,
) -> Operation<Tag> {
  @last_number += 1
  Operation { number: @last_number, action, path, tag }
}
