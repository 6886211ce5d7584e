// Saved points, with which a checker follows a program's branches and loops.

part of movable_parts

// Remembers the map's values, takes and loans as a point, and returns its number.
pub fn PartMap.save(edit self) -> Int {
  // The count never goes down, so no number is given twice.
  claim result == (old self).saves() + 1 and @saves() == result
  claim (old self).point(result) is none
  claim @point(result) is some(point) and @has_same_state(point)
  claim every other: Int {
    other == result or identical(@point(other), (old self).point(other))
  }

  claim @has_same_state(old self) and identical(@history(), (old self).history())

  // Each field is named, since `..self` would first copy all of the other points.
  @last_point += 1
  @points[@last_point] = PartMap {
    values: @values,
    declarations: @declarations,
    taken: @taken,
    exclusive: @exclusive,
    shared: @shared,
    last_number: @last_number,
    points: Map(),
    last_point: 0,
    past: @past,
  }

  @last_point
}

// Makes the values, takes and loans what they were at a point. Every point stays usable, and
// operation numbers go on counting.
pub fn PartMap.go_back(edit self, number: Int) fails Mistake {
  claim succeeds == (@point(number) is not none)
  claim if fails Mistake(mistake) { mistake == :unknown_point(number) }
  claim if fails { identical(self, old self) }
  claim if @point(number) is some(point) { @has_same_state(point) }
  claim identical(@history(), (old self).history())

  point = @points.get(number) else fail Mistake.unknown_point(number)
  @values = point.values
  @declarations = point.declarations
  @taken = point.taken
  @exclusive = point.exclusive
  @shared = point.shared
}

// Frees a point. Its number is never used again.
pub fn PartMap.discard(edit self, number: Int) fails Mistake {
  claim succeeds == ((old self).point(number) is not none)
  claim if fails Mistake(mistake) { mistake == :unknown_point(number) }
  claim if fails { identical(self, old self) }
  claim @point(number) is none and @saves() == (old self).saves()
  claim every other: Int {
    other == number or identical(@point(other), (old self).point(other))
  }

  claim @has_same_state(old self) and identical(@history(), (old self).history())

  if @points.swap_remove(number) is none { fail Mistake.unknown_point(number) }
}

// Makes the map stand for having come by either of two branches: its present state, or a point,
// which stays as it was. Returns whether any smallest part's status now differs from its status at
// the point, so a checker repeats a loop's body until that's false.
pub fn PartMap.join(edit self, number: Int) -> ignorable Bool fails JoinFailure<Tag> | Mistake {
  point = @points.get(number) else fail Mistake.unknown_point(number)
  if @find_unshared_declaration(point) is some(declaration) {
    fail JoinFailure.one_branch_only(declaration)
  }

  if (@find_clash(point) else point.find_clash(self)) is some((a, b)) {
    fail if a.number < b.number { JoinFailure.clash(a, b) } else { JoinFailure.clash(b, a) }
  }

  @taken = merge_takes(@taken, point.taken, @values, 0)
  @exclusive = merge_loans(@exclusive, point.exclusive)
  @shared = merge_loans(@shared, point.shared)
  @cursor([]).differs_from(point.cursor([]), @values)
}

// Returns the oldest declaration that just one of two branches has.
fn PartMap.find_unshared_declaration(self, other: PartMap<Tag>) -> Operation<Tag>? {
  unshared = @declarations_not_in(other) + other.declarations_not_in(self)
  unshared.min_by(declaration => declaration.number)
}

fn PartMap.declarations_not_in(self, other: PartMap<Tag>) -> List<Operation<Tag>> {
  @declarations.filter((name, ours) => other.declarations.get(name)?.number != ours.number).values()
}

// Returns a loan that another branch doesn't have and would refuse, with the cause of that refusal.
fn PartMap.find_clash(self, other: PartMap<Tag>) -> (Operation<Tag>, Operation<Tag>)?
    fails Mistake {
  for hold in @holds() {
    :lend(mode) = hold.action else continue
    refusal = other.why_not_lend(hold.path, mode) else continue

    // An exclusive loan that's out on both branches is all that's in its own way.
    if refusal.cause.number != hold.number { return (hold, refusal.cause) }
  }

  none
}
