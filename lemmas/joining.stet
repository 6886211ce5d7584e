// Terms and lemmas for the claims in joining.stet.

part of movable_parts

proof fn PartMap.clear_is_complete(self, path: [Text]) {
  require @is_declared(path) and is_real_path(path)
  claim @taken.is_clear(path) == @is_complete(path)

  prove every inner: List<Text> {
    if @taken.is_clear(path) and path.is_prefix_of(inner) { @taken_by(inner) is none }
  } by {
    @taken.covers_nothing_that_is_clear(path, inner)
  }

  spec marked = @taken.marked_path(path)
  @taken.marked_path_fits(path, max_list_size)
  if marked.is_prefix_of(path) { @taken.covers_inside(marked, path) }
}

// Nothing is missing on this branch from a part that's lent on either.
proof fn PartMap.has_what_either_lent(self, other: PartMap<Tag>, lent: [Text], mode: Mode) {
  require @admits_loans_of(other) and is_real_path(lent)
  claim if @loans_on(lent, mode).size + other.loans_on(lent, mode).size > 0 {
    @is_declared(lent) and @taken.is_clear(lent)
  }

  if @is_declared(lent) { @clear_is_complete(lent) }
  prove if other.loans_on(lent, mode).first() is some(loan) {
    @can_lend(lent, mode) or @has_loan(lent, loan.number)
  }
}

// All that an exclusive loan overlaps on another branch is itself, which may still be shared there.
proof fn PartMap.overlaps_only_itself(
  self,
  other: PartMap<Tag>,
  lent: List<Text>,
  near: List<Text>,
  mode: Mode,
) {
  require @admits_loans_of(other)
  require is_real_path(lent) and is_real_path(near)
  claim if overlap(lent, near) and @exclusive.at(lent).first() is some(ours) {
    (near == lent or other.loans_on(near, mode).is_empty())
      and every theirs in other.loans_on(near, mode) { theirs.number == ours.number }
  }

  prove every loan in other.loans_on(near, mode) {
    @can_lend(near, mode) or @has_loan(near, loan.number)
  }

  prove if other.loans_on(near, mode).first() is some(loan) {
    @can_lend(near, mode) or @has_loan(near, loan.number)
  }
}

proof fn PartMap.loan_is_on_its_path(self, other: PartMap<Tag>, loan: Operation<Tag>) {
  require @has_same_values_in_any_order(other)
    and @is_partly_held_by([], loan)
    and loan.action is :lend(_)
  claim @is_held_by(loan.path, loan) and @has_done(loan) and other.is_declared(loan.path)
}

// If another branch would refuse a loan, the cause is that very loan, or else one that stops a
// join.
proof fn PartMap.cause_decides_clash(
  self,
  other: PartMap<Tag>,
  loan: Operation<Tag>,
  refusal: Refusal<Tag>,
) {
  spec cause = refusal.cause

  require other.past.is_prefix_of(@past) or @past.is_prefix_of(other.past)
  require loan.action is :lend(_) and @is_held_by(loan.path, loan) and @has_done(loan)
  require other.blames_rightly(refusal, loan.action, loan.path)
  require loan.action is :lend(asked) and not other.can_lend(loan.path, asked)

  claim if cause.number == loan.number { other.has_loan(loan.path, loan.number) }
  claim if cause.number != loan.number { @is_clash(other, loan, cause) }
  claim if cause.number != loan.number and other.admits_loans_of(self) {
    not @admits_loans_of(other)
  }

  // If the other branch has the loan too, it's shared there, with the cause, and exclusive here.
  if cause.number != loan.number and other.admits_loans_of(self) and @admits_loans_of(other) {
    prove other.has_loan(loan.path, loan.number)
    other.has_what_either_lent(self, loan.path, :shared)
    other.has_what_either_lent(self, loan.path, :exclusive)
    if refusal.held.is_prefix_of(loan.path) { other.taken.covers_inside(refusal.held, loan.path) }
    prove cause.action == :lend(:shared)
    @overlaps_only_itself(other, loan.path, cause.path, :shared)
  }
}

proof fn PartMap.allows_what_both_did(self, ours: PartMap<Tag>, theirs: PartMap<Tag>) {
  require @has_same_values(ours) and @has_same_values_in_any_order(theirs)
  require is_merge(@taken, ours.taken, theirs.taken, @declared.shapes())
  require every path: List<Text> {
    ours.are_joined_loans(theirs, path, @exclusive.at(path), @shared.at(path))
  }

  claim every path: List<Text> {
    @can_take(path) == (ours.can_take(path) and theirs.can_take(path))
      and @can_share(path) == (ours.can_share(path) and theirs.can_share(path))
  } by {
    prove every lent: List<Text> {
      @exclusive.at(lent).is_empty()
          == (ours.exclusive.at(lent).is_empty() and theirs.exclusive.at(lent).is_empty())
        and if @exclusive.at(lent).is_empty() {
          @shared.at(lent).is_empty()
            == (ours.shared.at(lent).is_empty() and theirs.shared.at(lent).is_empty())
        }
    }

    prove every mode: Mode {
      if mode is :exclusive or @is_unlent(path, :exclusive) {
        @is_unlent(path, mode) == (ours.is_unlent(path, mode) and theirs.is_unlent(path, mode))
      }
    }

    // On each of the three maps, a part is complete exactly when its tree of takes is clear there.
    if @is_declared(path) {
      @clear_is_complete(path)
      ours.clear_is_complete(path)
      theirs.clear_is_complete(path)
    }
  }
}

// Whether any of the cursor's trees has one of its own for this part.
spec fn Cursor.expands(self, name: Text) -> Bool {
  @map.taken.expands(@path, name)
    or @map.exclusive.expands(@path, name)
    or @map.shared.expands(@path, name)
}

// A part that isn't expanded is held by whatever marks the whole.
proof fn Cursor.unexpanded_part_is_alike(self, name: Text) {
  require not @expands(name)
  claim every inner: List<Text> {
    if (@path + [name]).is_prefix_of(inner) {
      @map.status_of_solid(inner) == @map.status_of_solid(@path)
    }
  } by {
    // The same is so in each of the three trees.
    @map.taken.covers_unexpanded_alike(@path, inner)
    @map.exclusive.covers_unexpanded_alike(@path, inner)
    @map.shared.covers_unexpanded_alike(@path, inner)
  }
}

proof fn Cursor.compares_part_by_part(self, other: Cursor<Tag>, parts: Parts) {
  spec is_alike = @map.status_of_solid(@path) == other.map.status_of_solid(@path)

  require @has_parts(parts) and @path == other.path and @map.paths_fit_in_lists()

  claim every name, _ in parts {
    if not @expands(name) and not other.expands(name) {
      @map.has_same_statuses(other.map, @path + [name]) == is_alike
    }
  } by {
    @leads_to_part(parts, name)
    @unexpanded_part_is_alike(name)
    other.unexpanded_part_is_alike(name)
    spec smallest = extended_to_solid(@map.declared.shapes(), @path + [name])
    @map.has_a_smallest_part(@path + [name])
    prove @map.is_solid(smallest)
      and (@map.status_of_solid(smallest) == other.map.status_of_solid(smallest)) == is_alike
  }

  claim @map.has_same_statuses(other.map, @path)
    == if parts.is_empty() {
      is_alike
    } else {
      every name, _ in parts { @map.has_same_statuses(other.map, @path + [name]) }
    }

  if parts.is_empty() {
    prove every inner: List<Text> {
      if @path.is_prefix_of(inner) and @map.is_solid(inner) { inner == @path }
    } by {
      if inner.size > @path.size {
        shape.leads_through_part(@map.declared.shapes(), @path, parts, inner)
      }
    }

    prove if @path.is_empty() {
      @map.status_of_solid([]) is :present and other.map.status_of_solid([]) is :present
    }
  } else {
    @parts_have_the_smallest(parts)
  }
}

spec fn outnumbers_at<Tag: Owned + Copy>(
  loans: Loans<Tag>,
  shared: Loans<Tag>?,
  exclusive: Loans<Tag>?,
  path: [Text],
) -> Bool {
  before = (shared?.at(path).size else 0) + (exclusive?.at(path).size else 0)
  before < 2 and loans.at(path).size > before
}

proof fn outnumbers_in_part<Tag: Owned + Copy>(
  loans: Loans<Tag>,
  shared: Loans<Tag>?,
  exclusive: Loans<Tag>?,
  name: Text,
) {
  require loans.parts.has(name) and is_real_path([name])
  claim every inner: List<Text> {
    if inner.size < max_list_size
        and outnumbers_at(
          loans.parts[name],
          shared?.parts.get(name),
          exclusive?.parts.get(name),
          inner,
        ) {
      any path: List<Text> {
        path.size == inner.size + 1 and outnumbers_at(loans, shared, exclusive, path)
      }
    }
  } by {
    prove outnumbers_at(loans, shared, exclusive, [name] + inner)
  }
}
