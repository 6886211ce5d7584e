// Saved points, with which a checker follows a program's branches and loops.

part of movable_parts

// Remembers the map's values, takes and loans as a point, and returns its number.
pub fn PartMap.save(edit self) -> Int {
  // The count never goes down, so no number is given twice.
  claim result == (old self).saves() + 1 and @saves() == result
  claim (old self).point(result) is none
  claim @point(result) is some(point) and @has_same_state(point)
  claim every other: Int {
    other == result or identical(@point(other), (old self).point(other))
  }

  claim @has_same_state(old self) and identical(@history(), (old self).history())

  @last_point += 1
  declared = @declared.snapshot()

  // Each field is named, since `..self` would first copy all of the other points.
  @points[@last_point] = PartMap {
    declared,
    taken: @taken,
    exclusive: @exclusive,
    shared: @shared,
    last_number: @last_number,
    points: Map(),
    last_point: 0,
    past: @past,
    past_shapes: @past_shapes,
  }

  @last_point
}

// Makes the values, takes and loans what they were at a point. Every point stays usable, and
// operation numbers go on counting.
pub fn PartMap.go_back(edit self, number: Int) fails Mistake {
  claim succeeds == (@point(number) is not none)
  claim if fails Mistake(mistake) { mistake == :unknown_point(number) }
  claim if fails { identical(self, old self) }
  claim if @point(number) is some(point) { @has_same_state(point) }
  claim identical(@history(), (old self).history())

  point = @points.get(number) else fail Mistake.unknown_point(number)
  @declared = point.declared
  @taken = point.taken
  @exclusive = point.exclusive
  @shared = point.shared
}

// Frees a point. Its number is never used again.
pub fn PartMap.discard(edit self, number: Int) fails Mistake {
  claim succeeds == ((old self).point(number) is not none)
  claim if fails Mistake(mistake) { mistake == :unknown_point(number) }
  claim if fails { identical(self, old self) }
  claim @point(number) is none and @saves() == (old self).saves()
  claim every other: Int {
    other == number or identical(@point(other), (old self).point(other))
  }

  claim @has_same_state(old self) and identical(@history(), (old self).history())

  if @points.swap_remove(number) is none { fail Mistake.unknown_point(number) }
}
