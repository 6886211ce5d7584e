// Lemmas for the claims in points.stet.

part of movable_parts

proof fn PartMap.clear_is_complete(self, path: [Text]) {
  require @is_declared(path) and path.size <= 1 << 48 and are_names(path)
  claim @taken.is_clear(path) == @is_complete(path)

  prove every inner: List<Text> {
    if @taken.is_clear(path) and path.is_prefix_of(inner) { @taken_by(inner) is none }
  } by {
    @taken.covers_nothing_that_is_clear(path, inner)
  }

  spec marked = @taken.marked_path(path)
  @taken.marked_path_fits(path, 1 << 48)
  if marked.is_prefix_of(path) { @taken.covers_inside(marked, path) }
}

spec fn PartMap.has_same_shapes(self, other: PartMap<Tag>) -> Bool {
  every name: Text { identical(@values.get(name), other.values.get(name)) }
}

proof fn PartMap.shapes_decide_paths(self, other: PartMap<Tag>) {
  require @has_same_shapes(other)
  claim every path: List<Text> { @is_declared(path) == other.is_declared(path) }
}

// The takes of a map or its point are what `merge_takes` asks for.
proof fn PartMap.takes_can_be_merged(self, branch: PartMap<Tag>) {
  require @has_same_shapes(branch) and branch.past.is_prefix_of(@past)
  claim are_sound(branch.taken, @values, [], @past)

  takes_by_level(branch.taken, @values, [], @past, 1 << 48)
}

// Whether a loan in this mode on `lent` wouldn't conflict with a map's takes and loans.
spec fn PartMap.has_room_for(self, lent: [Text], mode: Mode) -> Bool {
  @is_declared(lent) and @taken.is_clear(lent) and every other: List<Text> {
    if overlap(lent, other) {
      if mode is :shared {
        @exclusive.at(other).is_empty()
      } else {
        @shared.at(other).is_empty() and (other == lent or @exclusive.at(other).is_empty())
      }
    }
  }
}

proof fn PartMap.has_room_for_its_own(self, lent: [Text], mode: Mode) {
  require lent.size <= 1 << 48 and are_names(lent)
  claim if @loans_on(lent, mode).size > 0 { @has_room_for(lent, mode) }

  if @is_declared(lent) { @clear_is_complete(lent) }
}

proof fn PartMap.has_room_for_either(self, other: PartMap<Tag>, lent: [Text], mode: Mode) {
  require @admits_loans_of(other) and lent.size <= 1 << 48 and are_names(lent)
  claim if @loans_on(lent, mode).size + other.loans_on(lent, mode).size > 0 {
    @has_room_for(lent, mode)
  }

  claim every ours in @exclusive.at(lent), theirs in other.exclusive.at(lent) {
    ours.number == theirs.number
  }

  @has_room_for_its_own(lent, mode)
  if @is_declared(lent) { @clear_is_complete(lent) }
  prove if other.loans_on(lent, mode).first() is some(loan) {
    @can_lend(lent, mode) or @is_held_by(lent, loan.value)
  }

  prove if other.loans_on(lent, :exclusive).first() is some(loan) {
    @can_take(lent) or @is_held_by(lent, loan.value)
  }
}

// Whether these are the loans of either of two branches, on one path.
spec fn PartMap.are_loans_of_either(
  self,
  other: PartMap<Tag>,
  loans: [Frozen<Operation<Tag>>],
  path: [Text],
  mode: Mode,
) -> Bool {
  are_loans(loans, path, mode, @past)
    and has_each_once(loans, @loans_on(path, mode), other.loans_on(path, mode))
    and loans.is_empty()
      == (@loans_on(path, mode).is_empty() and other.loans_on(path, mode).is_empty())
}

proof fn PartMap.merged_loans_are_loans(self, other: PartMap<Tag>, merged: Loans<Tag>, mode: Mode) {
  require other.past.is_prefix_of(@past)
  require every path: List<Text> {
    is_union(merged.at(path), @loans_on(path, mode), other.loans_on(path, mode))
  }

  claim every path: List<Text> { @are_loans_of_either(other, merged.at(path), path, mode) } by {
    union_of_loans(
      merged.at(path),
      @loans_on(path, mode),
      other.loans_on(path, mode),
      path,
      mode,
      @past,
    )
  }
}

proof fn union_of_loans<Tag: Owned + Copy>(
  merged: [Frozen<Operation<Tag>>],
  ours: [Frozen<Operation<Tag>>],
  theirs: [Frozen<Operation<Tag>>],
  path: [Text],
  mode: Mode,
  past: [Operation<Tag>],
) {
  require is_union(merged, ours, theirs)
    and are_loans(ours, path, mode, past)
    and are_loans(theirs, path, mode, past)
  claim are_loans(merged, path, mode, past) and has_each_once(merged, ours, theirs)
  claim merged.is_empty() == (ours.is_empty() and theirs.is_empty())
}

// If two branches can be joined, their merged takes and loans don't get in each other's way.
proof fn PartMap.merged_holds_are_apart(
  self,
  other: PartMap<Tag>,
  taken: Takes<Tag>,
  exclusive: Loans<Tag>,
  shared: Loans<Tag>,
) {
  require @admits_loans_of(other) and other.admits_loans_of(self)
  require is_merge(taken, @taken, other.taken, @values)
  require every path: List<Text> {
    @are_loans_of_either(other, exclusive.at(path), path, :exclusive)
  }

  require every path: List<Text> { @are_loans_of_either(other, shared.at(path), path, :shared) }

  claim every lent: List<Text>, near: List<Text> {
    if exclusive.at(lent).size > 0 and overlap(lent, near) {
      shared.at(near).is_empty() and exclusive.at(near).size == if near == lent { 1 } else { 0 }
    }
  } by {
    @has_room_for_either(other, lent, :exclusive)
    other.has_room_for_either(self, lent, :exclusive)
    prove if exclusive.at(lent).size > 1 {
      exclusive.at(lent)[0].number == exclusive.at(lent)[1].number
    }
  }

  claim every lent: List<Text>, inner: List<Text> {
    if lent.is_prefix_of(inner) and taken.cover(inner) is not none {
      shared.at(lent).is_empty() and exclusive.at(lent).is_empty()
    }
  } by {
    spec mode = if shared.at(lent).is_empty() { Mode.exclusive } else { Mode.shared }
    @has_room_for_either(other, lent, mode)
    other.has_room_for_either(self, lent, mode)
    taken.covers_nothing_that_is_clear(lent, inner)
  }
}

proof fn PartMap.allows_what_both_did(self, ours: PartMap<Tag>, theirs: PartMap<Tag>) {
  require @has_same_values(ours) and @has_same_shapes(theirs)
  require is_merge(@taken, ours.taken, theirs.taken, @values)
  require every path: List<Text>, mode: Mode {
    @loans_on(path, mode).is_empty()
      == (ours.loans_on(path, mode).is_empty() and theirs.loans_on(path, mode).is_empty())
  }

  claim every path: List<Text> {
    @can_take(path) == (ours.can_take(path) and theirs.can_take(path))
      and @can_share(path) == (ours.can_share(path) and theirs.can_share(path))
  } by {
    prove every mode: Mode {
      @is_unlent(path, mode) == (ours.is_unlent(path, mode) and theirs.is_unlent(path, mode))
    }

    // On each of the three maps, a part is complete exactly when its tree of takes is clear there.
    if @is_declared(path) {
      @clear_is_complete(path)
      ours.clear_is_complete(path)
      theirs.clear_is_complete(path)
    }
  }
}
