// Saved points, with which a checker follows a program's branches and loops.

part of movable_parts

// Remembers the map's values, takes and loans as a point, and returns its number.
pub fn PartMap.save(edit self) -> Int {
  // The count never goes down, so no number is given twice.
  claim result == (old self).saves() + 1 and @saves() == result
  claim (old self).point(result) is none
  claim @point(result) is some(point) and @has_same_state(point)
  claim every other: Int {
    other == result or identical(@point(other), (old self).point(other))
  }

  claim @has_same_state(old self) and identical(@history(), (old self).history())

  @last_point += 1
  declared = @declared.snapshot()

  // Each field is named, since `..self` would first copy all of the other points.
  @points[@last_point] = PartMap {
    declared,
    taken: @taken,
    exclusive: @exclusive,
    shared: @shared,
    last_number: @last_number,
    points: Map(),
    last_point: 0,
    past: @past,
    past_shapes: @past_shapes,
  }

  @last_point
}

// Makes the values, takes and loans what they were at a point. Every point stays usable, and
// operation numbers go on counting.
pub fn PartMap.go_back(edit self, number: Int) fails Mistake {
  claim succeeds == (@point(number) is not none)
  claim if fails Mistake(mistake) { mistake == :unknown_point(number) }
  claim if fails { identical(self, old self) }
  claim if @point(number) is some(point) { @has_same_state(point) }
  claim identical(@history(), (old self).history())

  point = @points.get(number) else fail Mistake.unknown_point(number)
  @declared = point.declared
  @taken = point.taken
  @exclusive = point.exclusive
  @shared = point.shared
}

// Frees a point. Its number is never used again.
pub fn PartMap.discard(edit self, number: Int) fails Mistake {
  claim succeeds == ((old self).point(number) is not none)
  claim if fails Mistake(mistake) { mistake == :unknown_point(number) }
  claim if fails { identical(self, old self) }
  claim @point(number) is none and @saves() == (old self).saves()
  claim every other: Int {
    other == number or identical(@point(other), (old self).point(other))
  }

  claim @has_same_state(old self) and identical(@history(), (old self).history())

  if @points.swap_remove(number) is none { fail Mistake.unknown_point(number) }
}

// Makes the map stand for having come by either of two branches: its present state, or a point,
// which stays as it was. Returns whether any smallest part's status now differs from its status at
// the point, or the map had more loans on a path where the point has fewer than two. A checker
// repeats a loop's body until that's false.
pub fn PartMap.join(edit self, number: Int) -> ignorable Bool fails JoinFailure<Tag> | Mistake {
  spec saved = (old self).point(number)

  claim succeeds == (saved is some(other) and (old self).can_join(other))
  claim (fails Mistake) == (saved is none)
  claim if fails Mistake(mistake) { mistake == :unknown_point(number) }
  claim if fails JoinFailure(failure) and saved is some(other) {
    @explains_join_failure(other, failure)
  }

  claim if fails { identical(self, old self) }
  claim @has_same_values(old self) and identical(@declared.records(), (old self).declared.records())
  claim identical(@history(), (old self).history())
  claim if succeeds and saved is some(other) { @is_join_of(old self, other) }
  claim if succeeds and saved is some(other) and @paths_fit_in_lists() {
    result == (not @has_same_statuses(other, []) or (old self).has_gained_loans(other))
  }

  point = @points.get(number) else fail Mistake.unknown_point(number)
  if @find_unshared_declaration(point) is some(declaration) {
    fail JoinFailure.one_branch_only(declaration)
  }

  if (@find_clash(point) else point.find_clash(self)) is some((a, b)) {
    fail if a.number < b.number { JoinFailure.clash(a, b) } else { JoinFailure.clash(b, a) }
  }

  has_more_loans = @has_more_loans_than(point)
  (taken, exclusive, shared) = @merge_holds(point)
  @taken = taken
  @exclusive = exclusive
  @shared = shared
  proof @allows_what_both_did(old self, point)
  has_more_loans or @cursor([]).differs_from(point.cursor([]), @declared.shapes())
}

// Says whether there's a path on which a point has fewer than two loans, and this map has more.
fn PartMap.has_more_loans_than(self, point: PartMap<Tag>) -> Bool {
  claim result == @has_gained_loans(point)

  // A path's loans are all in one mode.
  outnumbers(@shared, point.shared, point.exclusive)
    or outnumbers(@exclusive, point.shared, point.exclusive)
}

// Says the same of one tree of loans, and the point's two trees for the same part.
fn outnumbers<Tag: Owned + Copy>(
  loans: Loans<Tag>,
  shared: read Loans<Tag>?,
  exclusive: read Loans<Tag>?,
) -> Bool {
  claim if not result {
    every path: List<Text> { not outnumbers_at(loans, shared, exclusive, path) }
  }

  claim every depth: Size {
    if result and loans.fits_in(depth) and depth <= 1 << 48 {
      any path: List<Text> {
        path.size <= depth and outnumbers_at(loans, shared, exclusive, path)
      }
    }
  }

  before = (shared?.here.size else 0) + (exclusive?.here.size else 0)
  if before < 2 and loans.here.size > before { return true }
  for name, part in loans.parts {
    invariant every path: List<Text> {
      if path.size > 0 and not _rest.has(path[0]) {
        not outnumbers_at(loans, shared, exclusive, path)
      }
    }

    proof outnumbers_in_part(loans, shared, exclusive, name)
    if outnumbers(part, shared?.branch(name), exclusive?.branch(name)) { return true }
  }

  false
}

// Returns the takes, the exclusive loans and the shared loans that a join leaves.
fn PartMap.merge_holds(self, other: PartMap<Tag>) -> (Takes<Tag>, Loans<Tag>, Loans<Tag>) {
  proved require @can_join(other)
    and @has_same_values_in_any_order(other)
    and other.past.is_prefix_of(@past)

  proof {
    @takes_can_be_merged(self)
    @takes_can_be_merged(other)
  }

  taken = merge_takes(@taken, other.taken, @declared.shapes(), 0, proof_only([]), @past)
  exclusive = merge_loans(@exclusive, other.exclusive)
  var shared = merge_loans(@shared, other.shared)
  spec ever_shared = shared

  // A loan that's been upgraded on just one branch is now in both trees, and stays exclusive.
  shared.subtract(exclusive)
  proof {
    @shapes_decide_paths(other)
    @merged_loans_are_loans(other, exclusive, :exclusive)
    @merged_loans_are_loans(other, ever_shared, :shared)
    @upgrades_are_merged(other, exclusive, ever_shared, shared)
    @merged_holds_are_apart(other, taken, exclusive, ever_shared, shared)
    prove every path: List<Text> { is_sound_at(taken, @declared.shapes(), [], @past, path) } by {
      takes_by_path(taken, @declared.shapes(), [], @past, path)
    }
  }

  (taken, exclusive, shared)
}

// Returns the oldest declaration that just one of two branches has.
fn PartMap.find_unshared_declaration(self, other: PartMap<Tag>) -> Operation<Tag>? {
  proved require other.past.is_prefix_of(@past)
  claim (result is none) == @has_same_declarations(other)
  claim if result is some(declaration) { @is_oldest_unshared(other, declaration) }

  unshared = @declarations_not_in(other) + other.declarations_not_in(self)
  unshared.min_by(declaration => declaration.number)
}

fn PartMap.declarations_not_in(self, other: PartMap<Tag>) -> List<Operation<Tag>> {
  @declared.records()
    .filter((name, ours) => other.declared.records().get(name)?.number != ours.number)
    .values()
}

// Returns a loan that another branch doesn't have and would refuse, with the cause of that refusal.
fn PartMap.find_clash(self, other: PartMap<Tag>) -> (Operation<Tag>, Operation<Tag>)?
    fails Mistake {
  proved require @has_same_values_in_any_order(other)
  proved require other.past.is_prefix_of(@past) or @past.is_prefix_of(other.past)
  claim succeeds
  claim if succeeds and result is none { other.admits_loans_of(self) }
  claim if succeeds and result is some((loan, hold)) {
    @is_clash(other, loan, hold) and not (other.admits_loans_of(self) and @admits_loans_of(other))
  }

  holds = @holds()
  for done, hold in holds {
    invariant every loan in holds[..done] {
      if loan.action is :lend(mode) {
        other.can_lend(loan.path, mode) or other.has_loan(loan.path, loan.number)
      }
    }

    :lend(mode) = hold.action else continue
    proof @loan_is_on_its_path(other, hold)
    refusal = other.why_not_lend(hold.path, mode) else continue
    proof @cause_decides_clash(other, hold, refusal)

    // A loan that's out on both branches doesn't clash with itself, whatever its modes. If others
    // share its part there, they're found when that branch's loans are tried on this one.
    if refusal.cause.number != hold.number { return (hold, refusal.cause) }
  }

  none
}
