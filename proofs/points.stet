// Lemmas for the claims in points.stet.

part of movable_parts

proof fn PartMap.clear_is_complete(self, path: [Text]) {
  require @is_declared(path) and path.size <= 1 << 48 and are_names(path)
  claim @taken.is_clear(path) == @is_complete(path)

  prove every inner: List<Text> {
    if @taken.is_clear(path) and path.is_prefix_of(inner) { @taken_by(inner) is none }
  } by {
    @taken.covers_nothing_that_is_clear(path, inner)
  }

  spec marked = @taken.marked_path(path)
  @taken.marked_path_fits(path, 1 << 48)
  if marked.is_prefix_of(path) { @taken.covers_inside(marked, path) }
}

proof fn PartMap.shapes_decide_paths(self, other: PartMap<Tag>) {
  require @has_same_values_in_any_order(other)
  claim every path: List<Text> { @is_declared(path) == other.is_declared(path) }
}

// The takes of a map or its point are what `merge_takes` asks for.
proof fn PartMap.takes_can_be_merged(self, branch: PartMap<Tag>) {
  require @has_same_values_in_any_order(branch) and branch.past.is_prefix_of(@past)
  claim are_sound(branch.taken, @declared.shapes(), [], @past)

  takes_by_level(branch.taken, @declared.shapes(), [], @past, 1 << 48)
}

// Nothing is missing on this branch from a part that's lent on either.
proof fn PartMap.has_what_either_lent(self, other: PartMap<Tag>, lent: [Text], mode: Mode) {
  require @admits_loans_of(other) and lent.size <= 1 << 48 and are_names(lent)
  claim if @loans_on(lent, mode).size + other.loans_on(lent, mode).size > 0 {
    @is_declared(lent) and @taken.is_clear(lent)
  }

  if @is_declared(lent) { @clear_is_complete(lent) }
  prove if other.loans_on(lent, mode).first() is some(loan) {
    @can_lend(lent, mode) or @has_loan(lent, loan.number)
  }
}

// All that an exclusive loan overlaps on another branch is itself, which may still be shared there.
proof fn PartMap.overlaps_only_itself(
  self,
  other: PartMap<Tag>,
  lent: List<Text>,
  near: List<Text>,
  mode: Mode,
) {
  require @admits_loans_of(other)
  require lent.size <= 1 << 48 and are_names(lent) and near.size <= 1 << 48 and are_names(near)
  claim if overlap(lent, near) and @exclusive.at(lent).first() is some(ours) {
    (near == lent or other.loans_on(near, mode).is_empty())
      and every theirs in other.loans_on(near, mode) { theirs.number == ours.number }
  }

  prove every loan in other.loans_on(near, mode) {
    @can_lend(near, mode) or @has_loan(near, loan.number)
  }

  prove if other.loans_on(near, mode).first() is some(loan) {
    @can_lend(near, mode) or @has_loan(near, loan.number)
  }
}

proof fn PartMap.loan_is_on_its_path(self, other: PartMap<Tag>, loan: Operation<Tag>) {
  require @has_same_values_in_any_order(other)
    and @is_partly_held_by([], loan)
    and loan.action is :lend(_)
  claim @is_held_by(loan.path, loan) and @has_done(loan) and other.is_declared(loan.path)
}

// If another branch would refuse a loan, the cause is that very loan, or else one that stops a
// join.
proof fn PartMap.cause_decides_clash(
  self,
  other: PartMap<Tag>,
  loan: Operation<Tag>,
  refusal: Refusal<Tag>,
) {
  spec cause = refusal.cause

  require other.past.is_prefix_of(@past) or @past.is_prefix_of(other.past)
  require loan.action is :lend(_) and @is_held_by(loan.path, loan) and @has_done(loan)
  require other.blames_rightly(refusal, loan.action, loan.path)
  require loan.action is :lend(asked) and not other.can_lend(loan.path, asked)

  claim if cause.number == loan.number { other.has_loan(loan.path, loan.number) }
  claim if cause.number != loan.number { @is_clash(other, loan, cause) }
  claim if cause.number != loan.number and other.admits_loans_of(self) {
    not @admits_loans_of(other)
  }

  // If the other branch has the loan too, it's shared there, with the cause, and exclusive here.
  if cause.number != loan.number and other.admits_loans_of(self) and @admits_loans_of(other) {
    prove other.has_loan(loan.path, loan.number)
    other.has_what_either_lent(self, loan.path, :shared)
    other.has_what_either_lent(self, loan.path, :exclusive)
    if refusal.held.is_prefix_of(loan.path) { other.taken.covers_inside(refusal.held, loan.path) }
    prove cause.action == :lend(:shared)
    @overlaps_only_itself(other, loan.path, cause.path, :shared)
  }
}

// Whether these are the loans of either of two branches, on one path.
spec fn PartMap.are_loans_of_either(
  self,
  other: PartMap<Tag>,
  loans: [Frozen<Operation<Tag>>],
  path: [Text],
  mode: Mode,
) -> Bool {
  are_loans(loans, path, mode, @past)
    and has_each_once(loans, @loans_on(path, mode), other.loans_on(path, mode))
    and loans.is_empty()
      == (@loans_on(path, mode).is_empty() and other.loans_on(path, mode).is_empty())
}

proof fn PartMap.merged_loans_are_loans(self, other: PartMap<Tag>, merged: Loans<Tag>, mode: Mode) {
  require other.past.is_prefix_of(@past)
  require every path: List<Text> {
    is_union(merged.at(path), @loans_on(path, mode), other.loans_on(path, mode))
  }

  claim every path: List<Text> { @are_loans_of_either(other, merged.at(path), path, mode) } by {
    union_of_loans(
      merged.at(path),
      @loans_on(path, mode),
      other.loans_on(path, mode),
      path,
      mode,
      @past,
    )
  }
}

proof fn union_of_loans<Tag: Owned + Copy>(
  merged: [Frozen<Operation<Tag>>],
  ours: [Frozen<Operation<Tag>>],
  theirs: [Frozen<Operation<Tag>>],
  path: [Text],
  mode: Mode,
  past: [Operation<Tag>],
) {
  require is_union(merged, ours, theirs)
    and are_loans(ours, path, mode, past)
    and are_loans(theirs, path, mode, past)
  claim are_loans(merged, path, mode, past) and has_each_once(merged, ours, theirs)
  claim merged.is_empty() == (ours.is_empty() and theirs.is_empty())
}

// A shared loan that's dropped, because its path has an exclusive one, is that very loan.
proof fn PartMap.upgrades_are_merged(
  self,
  other: PartMap<Tag>,
  exclusive: Loans<Tag>,
  ever_shared: Loans<Tag>,
  shared: Loans<Tag>,
) {
  require @admits_loans_of(other) and other.admits_loans_of(self) and other.past.is_prefix_of(@past)
  require every path: List<Text> {
    @are_loans_of_either(other, exclusive.at(path), path, :exclusive)
  }

  require every path: List<Text> {
    @are_loans_of_either(other, ever_shared.at(path), path, :shared)
  }

  require shared.is_difference_of(ever_shared, exclusive)

  claim every path: List<Text> {
    @are_joined_loans(other, path, exclusive.at(path), shared.at(path))
  } by {
    // The loan may have been upgraded on either branch.
    @overlaps_only_itself(other, path, path, :shared)
    other.overlaps_only_itself(self, path, path, :shared)
  }
}

// If two branches can be joined, their merged takes and loans don't get in each other's way.
proof fn PartMap.merged_holds_are_apart(
  self,
  other: PartMap<Tag>,
  taken: Takes<Tag>,
  exclusive: Loans<Tag>,
  ever_shared: Loans<Tag>,
  shared: Loans<Tag>,
) {
  require @admits_loans_of(other) and other.admits_loans_of(self)
  require is_merge(taken, @taken, other.taken, @declared.shapes())
  require every path: List<Text> {
    @are_loans_of_either(other, exclusive.at(path), path, :exclusive)
  }

  require every path: List<Text> {
    @are_loans_of_either(other, ever_shared.at(path), path, :shared)
  }

  require shared.is_difference_of(ever_shared, exclusive)

  claim every lent: List<Text>, near: List<Text> {
    if exclusive.at(lent).size > 0 and overlap(lent, near) {
      shared.at(near).is_empty() and exclusive.at(near).size == if near == lent { 1 } else { 0 }
    }
  } by {
    @overlaps_only_itself(other, lent, near, :shared)
    @overlaps_only_itself(other, lent, near, :exclusive)
    other.overlaps_only_itself(self, lent, near, :shared)
    other.overlaps_only_itself(self, lent, near, :exclusive)
    prove if exclusive.at(lent).size > 1 {
      exclusive.at(lent)[0].number == exclusive.at(lent)[1].number
    }
  }

  claim every lent: List<Text>, inner: List<Text> {
    if lent.is_prefix_of(inner) and taken.cover(inner) is not none {
      shared.at(lent).is_empty() and exclusive.at(lent).is_empty()
    }
  } by {
    spec mode = if shared.at(lent).is_empty() { Mode.exclusive } else { Mode.shared }
    @has_what_either_lent(other, lent, mode)
    other.has_what_either_lent(self, lent, mode)
    taken.covers_nothing_that_is_clear(lent, inner)
  }
}

proof fn PartMap.allows_what_both_did(self, ours: PartMap<Tag>, theirs: PartMap<Tag>) {
  require @has_same_values(ours) and @has_same_values_in_any_order(theirs)
  require is_merge(@taken, ours.taken, theirs.taken, @declared.shapes())
  require every path: List<Text> {
    ours.are_joined_loans(theirs, path, @exclusive.at(path), @shared.at(path))
  }

  claim every path: List<Text> {
    @can_take(path) == (ours.can_take(path) and theirs.can_take(path))
      and @can_share(path) == (ours.can_share(path) and theirs.can_share(path))
  } by {
    prove every lent: List<Text> {
      @exclusive.at(lent).is_empty()
          == (ours.exclusive.at(lent).is_empty() and theirs.exclusive.at(lent).is_empty())
        and if @exclusive.at(lent).is_empty() {
          @shared.at(lent).is_empty()
            == (ours.shared.at(lent).is_empty() and theirs.shared.at(lent).is_empty())
        }
    }

    prove every mode: Mode {
      if mode is :exclusive or @is_unlent(path, :exclusive) {
        @is_unlent(path, mode) == (ours.is_unlent(path, mode) and theirs.is_unlent(path, mode))
      }
    }

    // On each of the three maps, a part is complete exactly when its tree of takes is clear there.
    if @is_declared(path) {
      @clear_is_complete(path)
      ours.clear_is_complete(path)
      theirs.clear_is_complete(path)
    }
  }
}

spec fn outnumbers_at<Tag: Owned + Copy>(
  loans: Loans<Tag>,
  shared: Loans<Tag>?,
  exclusive: Loans<Tag>?,
  path: [Text],
) -> Bool {
  before = (shared?.at(path).size else 0) + (exclusive?.at(path).size else 0)
  before < 2 and loans.at(path).size > before
}

proof fn outnumbers_in_part<Tag: Owned + Copy>(
  loans: Loans<Tag>,
  shared: Loans<Tag>?,
  exclusive: Loans<Tag>?,
  name: Text,
) {
  require loans.parts.has(name) and are_names([name])
  claim every inner: List<Text> {
    if inner.size < 1 << 48
        and outnumbers_at(
          loans.parts[name],
          shared?.parts.get(name),
          exclusive?.parts.get(name),
          inner,
        ) {
      any path: List<Text> {
        path.size == inner.size + 1 and outnumbers_at(loans, shared, exclusive, path)
      }
    }
  } by {
    prove outnumbers_at(loans, shared, exclusive, [name] + inner)
  }
}
