// Says when to shrink a Map. One never shrinks its own hash table, and each of its copies gets a
// table as large, so a point would otherwise pay for entries that are long gone.

// A Map has no table until it has more entries than this.
const most_without_table = 8

// The most entries that a Map has had before a removal, since it was last shrunk.
pub type Peak { size: Size }

pub fn Peak.new() -> Peak { Peak { size: 0 } }

// Notes that a Map of this size is losing an entry, and says whether to shrink it afterward. That's
// once half of its entries have gone, so on average it adds little to a removal.
pub fn Peak.should_shrink_from(edit self, size: Size) -> Bool {
  @size = max(@size, size)
  if @size <= most_without_table or size > @size / 2 { return false }
  @size = size
  true
}
