// The values that are declared now. Each has a shape, and a record of its declaration.

import ./peak { Peak }
import ./shape { Parts, Shape }
import ./shareable { Shareable }

// Snapshots with no `add` or `remove` between them share one copy of the tables.
pub type Declared<Record: Owned + Copy> { tables: Shareable<Tables<Record>> }

type Tables<Record: Owned + Copy> {
  shapes: Parts,
  records: Map<Text, Record>,
  peak: Peak,  // This is for both of those, since they have the same names.
}

pub fn Declared.new() -> Declared<Record> {
  Declared { tables: Shareable.of(Tables { shapes: Map(), records: Map(), peak: Peak.new() }) }
}

// Returns each value's shape by its name, in the order of declaration. Every path starts here.
pub fn Declared.shapes(self) -> read Parts { @tables.get().shapes }

// Returns the record of each value's declaration by its name, in no particular order.
pub fn Declared.records(self) -> read Map<Text, Record> { @tables.get().records }

pub fn Declared.add(edit self, name: Text, shape: Shape, take record: Record) {
  var tables = @tables.into_owned()
  tables.records[name] = record
  tables.shapes[name] = shape
  @tables = Shareable.of(tables)
}

pub fn Declared.remove(edit self, name: Text) {
  var tables = @tables.into_owned()
  should_shrink = tables.peak.should_shrink_from(tables.shapes.size)
  tables.records.swap_remove(name)
  tables.shapes.retain((other, _) => other != name)  // The others have to keep their order.
  if should_shrink {
    tables.records.shrink_to_fit()
    tables.shapes.shrink_to_fit()
  }

  @tables = Shareable.of(tables)
}

// Returns the same values, in a form that's cheap to keep and to copy.
pub fn Declared.snapshot(edit self) -> Declared<Record> { Declared { tables: @tables.snapshot() } }
