// Terms and lemmas for the claims in merging.stet.

part of movable_parts

// Whether a tree only marks the declared parts of the whole at `path`, each with a take of that
// part or an ancestor.
spec fn are_takes<Tag: Owned + Copy>(
  takes: Takes<Tag>,
  declared: Parts,
  path: [Text],
  past: [Operation<Tag>],
) -> Bool {
  (if takes.here.first() is some(hold) { is_take_of(hold.operation.value, path, past) })
    and (takes.here.size > 0 or every name, part in takes.parts {
      declared.get(name) is some(shape) and are_takes(part, shape.parts.value, path + [name], past)
    })
}

// Whether a tree of takes has all that a map claims of its own.
spec fn are_sound<Tag: Owned + Copy>(
  takes: Takes<Tag>,
  declared: Parts,
  path: [Text],
  past: [Operation<Tag>],
) -> Bool {
  path.size <= max_list_size
    and takes.fits_in(max_list_size - path.size)
    and takes.never_nests()
    and are_takes(takes, declared, path, past)
}

spec fn is_merge<Tag: Owned + Copy>(
  merged: Takes<Tag>,
  ours: Takes<Tag>,
  theirs: Takes<Tag>,
  declared: Parts,
) -> Bool {
  (every inner: List<Text> {
    if leads_somewhere(declared, inner) {
      merged.is_clear(inner) == (ours.is_clear(inner) and theirs.is_clear(inner))
    }
  })
    and every inner: List<Text> {
      if leads_to_solid(declared, inner) {
        identical(merged.cover(inner), merge_take(ours.cover(inner), theirs.cover(inner)))
      }
    }
}

spec fn is_union<Tag: Owned + Copy>(
  merged: [Frozen<Operation<Tag>>],
  ours: [Frozen<Operation<Tag>>],
  theirs: [Frozen<Operation<Tag>>],
) -> Bool {
  (if is_oldest_first(ours) and is_oldest_first(theirs) { is_oldest_first(merged) })
    and (every loan in merged { includes(ours, loan) or includes(theirs, loan) })
    and (every loan in ours {
      any kept in merged { kept.number == loan.number }
    })
    and (every loan in theirs {
      any kept in merged { kept.number == loan.number }
    })
}

spec fn is_merged_part<Tag: Owned + Copy>(
  merged: Loans<Tag>,
  ours: Loans<Tag>,
  theirs: Loans<Tag>,
  name: Text,
) -> Bool {
  not merged.is_empty()
    and (every path: List<Text> {
      is_union(
        merged.at(path),
        ours.parts.get(name)?.at(path) else [],
        theirs.parts.get(name)?.at(path) else [],
      )
    })
    and every limit: Size {
      if ours.fits_in(limit) and theirs.fits_in(limit) { limit > 0 and merged.fits_in(limit - 1) }
    }
}

// What a map claims of every path can be said one level at a time.
proof fn takes_by_level<Tag: Owned + Copy>(
  takes: Takes<Tag>,
  declared: Parts,
  path: [Text],
  past: [Operation<Tag>],
  depth: Int,
) {
  require takes.fits_in(depth) and 0 <= depth <= max_list_size
  require every inner: List<Text> {
    if inner.size <= depth { is_sound_at(takes, declared, path, past, inner) }
  }

  claim are_takes(takes, declared, path, past)

  if takes.here.is_empty() {
    prove every name, part in takes.parts {
      declared.get(name) is some(shape) and are_takes(part, shape.parts.value, path + [name], past)
    } by {
      part.marked_path_fits([], depth - 1)
      prove is_sound_at(takes, declared, path, past, [name] + part.marked_path([]))
      prove every inner: List<Text> {
        if inner.size < depth {
          is_sound_at(part, declared[name].parts.value, path + [name], past, inner)
        }
      } by {
        prove is_sound_at(takes, declared, path, past, [name] + inner)
      }

      takes_by_level(part, declared[name].parts.value, path + [name], past, depth - 1)
    }
  }
}

proof fn takes_by_path<Tag: Owned + Copy>(
  takes: Takes<Tag>,
  declared: Parts,
  path: [Text],
  past: [Operation<Tag>],
  inner: [Text],
) {
  require are_sound(takes, declared, path, past)
  claim is_sound_at(takes, declared, path, past, inner)

  if inner.size > 0 and takes.parts.get(inner[0]) is some(part) {
    takes_by_path(part, declared[inner[0]].parts.value, path + [inner[0]], past, inner[1..])
  }
}

spec fn is_sound_at<Tag: Owned + Copy>(
  takes: Takes<Tag>,
  declared: Parts,
  path: [Text],
  past: [Operation<Tag>],
  inner: [Text],
) -> Bool {
  (if takes.at(inner).size > 0 { leads_somewhere(declared, inner) })
    and if takes.cover(inner) is some(hold) { is_take_of(hold.operation.value, path + inner, past) }
}

proof fn PartMap.shapes_decide_paths(self, other: PartMap<Tag>) {
  require @has_same_values_in_any_order(other)
  claim every path: List<Text> { @is_declared(path) == other.is_declared(path) }
}

// The takes of a map or its point are what `merge_takes` asks for.
proof fn PartMap.takes_can_be_merged(self, branch: PartMap<Tag>) {
  require @has_same_values_in_any_order(branch) and branch.past.is_prefix_of(@past)
  claim are_sound(branch.taken, @declared.shapes(), [], @past)

  takes_by_level(branch.taken, @declared.shapes(), [], @past, max_list_size)
}

// Whether these are the loans of either of two branches, on one path.
spec fn PartMap.are_loans_of_either(
  self,
  other: PartMap<Tag>,
  loans: [Frozen<Operation<Tag>>],
  path: [Text],
  mode: Mode,
) -> Bool {
  are_loans(loans, path, mode, @past)
    and has_each_once(loans, @loans_on(path, mode), other.loans_on(path, mode))
    and loans.is_empty()
      == (@loans_on(path, mode).is_empty() and other.loans_on(path, mode).is_empty())
}

proof fn PartMap.merged_loans_are_loans(self, other: PartMap<Tag>, merged: Loans<Tag>, mode: Mode) {
  require other.past.is_prefix_of(@past)
  require every path: List<Text> {
    is_union(merged.at(path), @loans_on(path, mode), other.loans_on(path, mode))
  }

  claim every path: List<Text> { @are_loans_of_either(other, merged.at(path), path, mode) } by {
    union_of_loans(
      merged.at(path),
      @loans_on(path, mode),
      other.loans_on(path, mode),
      path,
      mode,
      @past,
    )
  }
}

proof fn union_of_loans<Tag: Owned + Copy>(
  merged: [Frozen<Operation<Tag>>],
  ours: [Frozen<Operation<Tag>>],
  theirs: [Frozen<Operation<Tag>>],
  path: [Text],
  mode: Mode,
  past: [Operation<Tag>],
) {
  require is_union(merged, ours, theirs)
    and are_loans(ours, path, mode, past)
    and are_loans(theirs, path, mode, past)
  claim are_loans(merged, path, mode, past) and has_each_once(merged, ours, theirs)
  claim merged.is_empty() == (ours.is_empty() and theirs.is_empty())
}

// A shared loan that's dropped, because its path has an exclusive one, is that very loan.
proof fn PartMap.upgrades_are_merged(
  self,
  other: PartMap<Tag>,
  exclusive: Loans<Tag>,
  ever_shared: Loans<Tag>,
  shared: Loans<Tag>,
) {
  require @admits_loans_of(other) and other.admits_loans_of(self) and other.past.is_prefix_of(@past)
  require every path: List<Text> {
    @are_loans_of_either(other, exclusive.at(path), path, :exclusive)
  }

  require every path: List<Text> {
    @are_loans_of_either(other, ever_shared.at(path), path, :shared)
  }

  require shared.is_difference_of(ever_shared, exclusive)

  claim every path: List<Text> {
    @are_joined_loans(other, path, exclusive.at(path), shared.at(path))
  } by {
    // The loan may have been upgraded on either branch.
    @overlaps_only_itself(other, path, path, :shared)
    other.overlaps_only_itself(self, path, path, :shared)
  }
}

// If two branches can be joined, their merged takes and loans don't get in each other's way.
proof fn PartMap.merged_holds_are_apart(
  self,
  other: PartMap<Tag>,
  taken: Takes<Tag>,
  exclusive: Loans<Tag>,
  ever_shared: Loans<Tag>,
  shared: Loans<Tag>,
) {
  require @admits_loans_of(other) and other.admits_loans_of(self)
  require is_merge(taken, @taken, other.taken, @declared.shapes())
  require every path: List<Text> {
    @are_loans_of_either(other, exclusive.at(path), path, :exclusive)
  }

  require every path: List<Text> {
    @are_loans_of_either(other, ever_shared.at(path), path, :shared)
  }

  require shared.is_difference_of(ever_shared, exclusive)

  claim every lent: List<Text>, near: List<Text> {
    if exclusive.at(lent).size > 0 and overlap(lent, near) {
      shared.at(near).is_empty() and exclusive.at(near).size == if near == lent { 1 } else { 0 }
    }
  } by {
    @overlaps_only_itself(other, lent, near, :shared)
    @overlaps_only_itself(other, lent, near, :exclusive)
    other.overlaps_only_itself(self, lent, near, :shared)
    other.overlaps_only_itself(self, lent, near, :exclusive)
    prove if exclusive.at(lent).size > 1 {
      exclusive.at(lent)[0].number == exclusive.at(lent)[1].number
    }
  }

  claim every lent: List<Text>, inner: List<Text> {
    if lent.is_prefix_of(inner) and taken.cover(inner) is not none {
      shared.at(lent).is_empty() and exclusive.at(lent).is_empty()
    }
  } by {
    spec mode = if shared.at(lent).is_empty() { Mode.exclusive } else { Mode.shared }
    @has_what_either_lent(other, lent, mode)
    other.has_what_either_lent(self, lent, mode)
    taken.covers_nothing_that_is_clear(lent, inner)
  }
}
