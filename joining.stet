// Joins two branches: whether they can be joined, and the answer that says if anything has changed.
// The holds that a join leaves are worked out in merging.stet.

part of movable_parts

// A join's answer counts a path's loans no higher than this, so that a checker's loop ends even if
// every round adds a loan.
const most_loans_counted = 2

// Makes the map stand for having come by either of two branches: its present state, or a point,
// which stays as it was. Returns whether any smallest part's status now differs from its status at
// the point, or the map had more loans on a path where the point has fewer than two. A checker
// repeats a loop's body until that's false.
pub fn PartMap.join(edit self, number: Int) -> ignorable Bool fails JoinFailure<Tag> | Mistake {
  spec saved = (old self).point(number)

  claim succeeds == (saved is some(other) and (old self).can_join(other))
  claim (fails Mistake) == (saved is none)
  claim if fails Mistake(mistake) { mistake == :unknown_point(number) }
  claim if fails JoinFailure(failure) and saved is some(other) {
    @explains_join_failure(other, failure)
  }

  claim if fails { identical(self, old self) }
  claim @has_same_values(old self) and identical(@declared.records(), (old self).declared.records())
  claim identical(@history(), (old self).history())
  claim if succeeds and saved is some(other) { @is_join_of(old self, other) }
  claim if succeeds and saved is some(other) and @paths_fit_in_lists() {
    result == (not @has_same_statuses(other, []) or (old self).has_gained_loans(other))
  }

  point = @points.get(number) else fail Mistake.unknown_point(number)
  if @find_unshared_declaration(point) is some(declaration) {
    fail JoinFailure.one_branch_only(declaration)
  }

  if (@find_clash(point) else point.find_clash(self)) is some((a, b)) {
    fail if a.number < b.number { JoinFailure.clash(a, b) } else { JoinFailure.clash(b, a) }
  }

  // Loans are counted before the merge, so that one that just replaces another is no change.
  has_more_loans = @has_more_loans_up_to_two(point)
  (taken, exclusive, shared) = @merge_holds(point)
  @taken = taken
  @exclusive = exclusive
  @shared = shared
  proof @allows_what_both_did(old self, point)
  has_more_loans or @cursor([]).has_other_statuses_than(point.cursor([]), @declared.shapes())
}

// Returns the oldest declaration that just one of two branches has.
fn PartMap.find_unshared_declaration(self, other: PartMap<Tag>) -> Operation<Tag>? {
  proved require other.past.is_prefix_of(@past)
  claim (result is none) == @has_same_declarations(other)
  claim if result is some(declaration) { @is_oldest_unshared(other, declaration) }

  unshared = @declarations_not_in(other) + other.declarations_not_in(self)
  unshared.min_by(declaration => declaration.number)
}

fn PartMap.declarations_not_in(self, other: PartMap<Tag>) -> List<Operation<Tag>> {
  @declared.records()
    .filter((name, ours) => other.declared.records().get(name)?.number != ours.number)
    .values()
}

// Returns a loan that another branch doesn't have and would refuse, with the cause of that refusal.
fn PartMap.find_clash(self, other: PartMap<Tag>) -> (Operation<Tag>, Operation<Tag>)?
    fails Mistake {
  proved require @has_same_values_in_any_order(other)
  proved require other.past.is_prefix_of(@past) or @past.is_prefix_of(other.past)
  claim succeeds
  claim if succeeds and result is none { other.admits_loans_of(self) }
  claim if succeeds and result is some((loan, hold)) {
    @is_clash(other, loan, hold) and not (other.admits_loans_of(self) and @admits_loans_of(other))
  }

  holds = @holds()
  for done, hold in holds {
    invariant every loan in holds[..done] {
      if loan.action is :lend(mode) {
        other.can_lend(loan.path, mode) or other.has_loan(loan.path, loan.number)
      }
    }

    :lend(mode) = hold.action else continue
    proof @loan_is_on_its_path(other, hold)
    refusal = other.why_not_lend(hold.path, mode) else continue
    proof @cause_decides_clash(other, hold, refusal)

    // A loan that's out on both branches doesn't clash with itself, whatever its modes. If others
    // share its part there, they're found when that branch's loans are tried on this one.
    if refusal.cause.number != hold.number { return (hold, refusal.cause) }
  }

  none
}

// Says whether there's a path on which a point has fewer than two loans, and this map has more.
fn PartMap.has_more_loans_up_to_two(self, point: PartMap<Tag>) -> Bool {
  claim result == @has_gained_loans(point)

  // A path's loans are all in one mode.
  outnumbers(@shared, point.shared, point.exclusive)
    or outnumbers(@exclusive, point.shared, point.exclusive)
}

// Says the same of one tree of loans, and the point's two trees for the same part.
fn outnumbers<Tag: Owned + Copy>(
  loans: Loans<Tag>,
  shared: read Loans<Tag>?,
  exclusive: read Loans<Tag>?,
) -> Bool {
  claim if not result {
    every path: List<Text> { not outnumbers_at(loans, shared, exclusive, path) }
  }

  claim every depth: Size {
    if result and loans.fits_in(depth) and depth <= max_list_size {
      any path: List<Text> {
        path.size <= depth and outnumbers_at(loans, shared, exclusive, path)
      }
    }
  }

  before = (shared?.here.size else 0) + (exclusive?.here.size else 0)
  if before < most_loans_counted and loans.here.size > before { return true }
  for name, part in loans.parts {
    invariant every path: List<Text> {
      if path.size > 0 and not _rest.has(path[0]) {
        not outnumbers_at(loans, shared, exclusive, path)
      }
    }

    proof outnumbers_in_part(loans, shared, exclusive, name)
    if outnumbers(part, shared?.branch(name), exclusive?.branch(name)) { return true }
  }

  false
}

// Says whether any smallest part of the cursor's part has another status in a second map. Both
// cursors are at the same part, which has these parts.
fn Cursor.has_other_statuses_than(self, other: Cursor<Tag>, parts: Parts) -> Bool {
  proved require @has_parts(parts) and @path == other.path
  claim if @map.paths_fit_in_lists() { result == not @map.has_same_statuses(other.map, @path) }

  var expanded = Set<Text>()
  @add_expanded_names(edit expanded)
  other.add_expanded_names(edit expanded)
  for name in expanded {
    invariant every done in expanded {
      if not _rest.has(done) and @map.paths_fit_in_lists() {
        @map.has_same_statuses(other.map, @path + [done])
      }
    }

    inner = parts_of_held(parts, name)
    proof @leads_to_part(parts, name)
    if @enter(name).has_other_statuses_than(other.enter(name), inner) { return true }
  }

  proof if @map.paths_fit_in_lists() { @compares_part_by_part(other, parts) }

  // Whatever is left is held by a mark on the whole, or else by nothing.
  @held_status() != other.held_status()
    and (parts.is_empty() or parts.any((name, _) => not expanded.has(name)))
}

fn Cursor.add_expanded_names(self, edit names: Set<Text>) {
  claim every name: Text { names.has(name) == ((old names).has(name) or @expands(name)) }

  if @taken is some(takes) { takes.add_expanded_names(edit names) }
  if @exclusive is some(loans) { loans.add_expanded_names(edit names) }
  if @shared is some(loans) { loans.add_expanded_names(edit names) }
}
