// Lemmas for movable_parts.stet, and the public ones about a map, which an importer's proofs can
// use too.

part of movable_parts

// A whole is complete if none of its smallest parts is missing.
pub proof fn PartMap.smallest_parts_decide(self, whole: [Text]) {
  require @paths_fit_in_lists()
  require every smallest: List<Text> {
    if whole.is_prefix_of(smallest) and @is_solid(smallest) { @taken_by(smallest) is none }
  }

  claim @is_complete(whole)

  prove every inner: List<Text> {
    if whole.is_prefix_of(inner) and @is_declared(inner) { @taken_by(inner) is none }
  } by {
    spec smallest = extended_to_solid(@declared.shapes(), inner)
    @taken.covers_inside(inner, smallest)
  }
}

pub proof fn PartMap.smallest_parts_decide_status(self, other: PartMap<Tag>, whole: [Text]) {
  require @has_same_statuses(other, whole)
  require every smallest: List<Text> {
    if whole.is_prefix_of(smallest) { @is_solid(smallest) == other.is_solid(smallest) }
  }

  claim every status: Status {
    @has_status(whole, status) == other.has_status(whole, status)
  }

  prove every status: Status { @is_all(whole, status) == other.is_all(whole, status) }
}

// When a refusal blames a take, its held part is all taken or all maybe taken, as the refusal says.
pub proof fn PartMap.held_part_is_alike(self, refusal: Refusal<Tag>) {
  require @blames_rightly(refusal, refusal.action, refusal.path) and refusal.cause.action is :take
  claim @is_all(refusal.held, if refusal.is_maybe_taken { :maybe_taken } else { :taken })

  prove every inner: List<Text> {
    if refusal.held.is_prefix_of(inner) {
      identical(@taken.cover(inner), @taken.cover(refusal.held))
    }
  } by {
    @taken.covers_inside(refusal.held, inner)
  }
}

pub proof fn PartMap.has_one_status(self, whole: List<Text>) {
  require @is_declared(whole)
  claim every a: Status, b: Status {
    if @paths_fit_in_lists() and @has_status(whole, a) and @has_status(whole, b) { a == b }
  }
}

// A part is lent exactly when there's a loan on it or an ancestor.
pub proof fn PartMap.loans_above_decide(self, path: [Text], mode: Mode) {
  claim @is_lent(path, mode)
    == any depth in 0..=path.size { @loans_on(path[..depth], mode).size > 0 }

  spec loans = if mode is :shared { @shared } else { @exclusive }
  prove if @is_lent(path, mode) { @loans_on(path[..loans.cover_depth(path)], mode).size > 0 }
  prove every depth in 0..=path.size {
    if @loans_on(path[..depth], mode).size > 0 { @is_lent(path, mode) }
  } by {
    loans.covers_inside(path[..depth], path)
  }
}

proof fn dedup_keeps_each_number<Tag: Owned + Copy>(holds: [Frozen<Operation<Tag>>]) {
  spec kept = holds.deduped_by(hold => hold.number)

  require holds.sorted((a, b) => a.number < b.number)

  claim kept.strictly_sorted((a, b) => a.number < b.number)
  claim every hold in kept { includes(holds, hold) }
  claim every hold in holds {
    any other in kept { other.number == hold.number }
  }

  claim holds.size == 0 or kept[kept.size - 1].number == holds[holds.size - 1].number

  if holds.size > 0 { dedup_keeps_each_number(holds[..holds.size - 1]) }
}
