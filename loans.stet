// Loans: lending a part, and returning or upgrading a loan.

part of movable_parts

// Lends a part, and all that's in it, and returns the loan's number. It's refused if any of that is
// missing or already lent, unless both loans are shared.
pub fn PartMap.lend(edit self, path: [Text], mode: Mode, take tag: Tag) -> ignorable Int
    fails Refusal<Tag> | Mistake {
  claim succeeds == (old self).can_lend(path, mode)
  claim (fails Mistake) == not @is_declared(path)
  claim if fails Mistake(mistake) { mistake == :unknown_path(path) }
  claim if fails Refusal(refusal) { @explains(refusal, :lend(mode), path) }
  claim if fails Refusal(refusal) and @why_not_lend(path, mode) returns why {
    identical(why, some(refusal))
  }

  claim if fails { identical(self, old self) }
  claim @has_same_values(old self) and identical(@taken, old @taken)
  claim @has_same_loans_except(old self, path, mode)
  claim if succeeds { @has_recorded(old self, :lend(mode), path, old tag) }
  claim if succeeds {
    @loans_on(path, mode).last() is some(loan)
      and loan.number == result
      and @is_newest(loan.value, path, old tag)
      and identical(@loans_on(path, mode), (old self).loans_on(path, mode) + [loan])
  }

  @check(:lend(mode), path)
  loan = Frozen.of(@next_operation(:lend(mode), path, tag))
  match mode {
    :shared => @shared.add(path, loan)
    :exclusive => @exclusive.add(path, loan)
  }

  @last_number
}

// Ends a loan that was made on exactly this path, and returns it. That's the newest one, unless a
// number is given. It's refused if the loan was made on an ancestor or a descendant instead.
pub fn PartMap.return_loan(edit self, path: [Text], number: Int? = none) -> ignorable Operation<Tag>
    fails Refusal<Tag> | Mistake {
  spec named = (old self).named_loan(path, number)

  claim succeeds == (named is not none)
  claim (fails Refusal) == (old self).is_wrong_path(path, number)
  claim if fails Mistake(mistake) { @explains_no_loan(mistake, :return_loan, path, number) }
  claim if fails Refusal(refusal) { @explains_wrong_path(refusal, :return_loan, path, number) }
  claim if fails { identical(self, old self) }
  claim @has_same_values(old self) and identical(@taken, old @taken)
  claim identical(@history(), (old self).history())
  claim if succeeds { identical(named?.value, some(result)) }
  claim if succeeds { @has_returned(old self, path, number) }

  // A number ends the very loan that it was given for, and can't be used again.
  claim if succeeds {
    @has_done(result) and (number is none or number == result.number)
  }

  claim if succeeds {
    every other: List<Text>, other_mode: Mode {
      every loan in @loans_on(other, other_mode) { loan.number != result.number }
    }
  }

  (found_mode, index) = @find_loan(:return_loan, path, number)
  edit holds = if found_mode is :shared { @shared } else { @exclusive }
  holds.remove(path, index).into_owned()
}

// Makes a shared loan exclusive, with the same number and tag, and leaves an exclusive one as it
// is. It names its loan as `return_loan` does. It's also refused if another loan overlaps that one.
pub fn PartMap.upgrade(edit self, path: [Text], number: Int? = none) fails Refusal<Tag> | Mistake {
  spec named = (old self).named_loan(path, number)

  claim succeeds == (named is some(mine) and (old self).has_no_other_loan(path, mine.number))
  claim if fails {
    (fails Refusal) == (named is not none or (old self).is_wrong_path(path, number))
  }

  claim if fails Mistake(mistake) { @explains_no_loan(mistake, :upgrade, path, number) }
  claim if fails Refusal(refusal) {
    if named is some(mine) {
      @blames_rightly(refusal, :upgrade, path)
        and @is_first_other_sharer(refusal.cause, path, mine.number)
    } else {
      @explains_wrong_path(refusal, :upgrade, path, number)
    }
  }

  claim @has_same_values(old self) and identical(@taken, old @taken)
  claim identical(@history(), (old self).history())
  claim if succeeds and (old self).mode_on(path) is :shared {
    @has_upgraded(old self, path)
  } else {
    identical(self, old self)
  }

  // Whether or not it succeeds, the same loans are out.
  claim every other: List<Text>, given: Int {
    @has_loan(other, given) == (old self).has_loan(other, given)
  }

  (found_mode, index) = @find_loan(:upgrade, path, number)
  if found_mode is :exclusive { return }
  if @find_other_sharer(path, index) is some(cause) {
    fail Refusal { action: :upgrade, path, cause, held: cause.path }
  }

  loan = @shared.remove(path, index).into_owned()
  @exclusive.add(path, Frozen.of(Operation { ..loan, action: :lend(:exclusive) }))
}

// Returns another loan that overlaps one of a path's shared loans, by the usual order of causes.
fn PartMap.find_other_sharer(self, path: [Text], index: Size) -> Operation<Tag>? {
  outermost = try @shared.find_overlap(path)
  if outermost != path { return @shared.on(outermost)[0].value }

  oldest_other = if index == 0 { 1 } else { 0 }
  if @shared.on(path).get(oldest_other) is some(loan) { return loan.value }

  inner = try @shared.find_below(path)
  @shared.on(copy path + inner)[0].value
}

// Finds the loan that a return or an upgrade names. Returns its mode, and its place among that
// path's loans.
fn PartMap.find_loan(self, action: Action, path: [Text], number: Int?) -> (Mode, Size)
    fails Refusal<Tag> | Mistake {
  mode = if @exclusive.on(path).is_empty() { Mode.shared } else { Mode.exclusive }
  loans = if mode is :shared { @shared.on(path) } else { @exclusive.on(path) }
  if index_of_loan(loans, number) is some(index) { return (mode, index) }

  // The path has loans of its own, so it's the number that's wrong.
  if not loans.is_empty() and number is some(wanted) { fail unknown_loan(action, path, wanted) }

  // The path has none. If it's unknown, or no loan overlaps it either, there's nothing to blame.
  refusal = @refusal(action, path) else fail nothing_lent(action, path)

  // An ancestor or a descendant is lent. With no number, the usual order of causes picks a loan.
  wanted = number else fail refusal

  // With a number, only that very loan can be blamed, and only if it overlaps the path.
  cause = @find_overlapping_loan(path, wanted) else fail unknown_loan(action, path, wanted)
  fail Refusal { action, path, cause, held: cause.path }
}

// Returns the loan with this number, if it's of this part, an ancestor or a descendant.
fn PartMap.find_overlapping_loan(self, path: [Text], number: Int) -> Operation<Tag>? fails Mistake {
  claim if @is_declared(path) { succeeds }
  claim if succeeds { (result is not none) == @has_overlapping_loan(path, number) }
  claim if succeeds and result is some(loan) {
    loan.number == number
      and loan.action is :lend(_)
      and overlap(loan.path, path)
      and @is_held_by(loan.path, loan)
  }

  holders = @holds(path)
  holders.first_where(held => held.number == number and held.action is :lend(_))
}

// Returns the place among a path's loans of the one with this number, or by default of the newest.
fn index_of_loan<Tag: Owned + Copy>(loans: [Frozen<Operation<Tag>>], number: Int?) -> Size? {
  claim if is_oldest_first(loans) {
    result == loans.find_last_where(loan => number is none or number == loan.number)
  }

  wanted = number else return Size.of(loans.size - 1)

  // A path can have very many loans, and they're in order of number, so this is a binary search.
  index = loans.partition_point(loan => loan.number < wanted)
  if index < loans.size and loans[index].number == wanted { index } else { none }
}

fn nothing_lent(action: Action, path: [Text]) -> Mistake {
  if action is :upgrade { :nothing_to_upgrade(path) } else { :nothing_lent(path) }
}

fn unknown_loan(action: Action, path: [Text], number: Int) -> Mistake {
  if action is :upgrade {
    :unknown_loan_to_upgrade(path, number)
  } else {
    :unknown_loan(path, number)
  }
}
