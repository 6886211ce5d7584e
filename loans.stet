// Loans: lending a part, and returning or upgrading a loan.

part of movable_parts

// Lends a part, and all that's in it, and returns the loan's number. It's refused if any of that is
// missing or already lent, unless both loans are shared.
pub fn PartMap.lend(edit self, path: [Text], mode: Mode, take tag: Tag) -> ignorable Int
    fails Refusal<Tag> | Mistake {
  claim succeeds == (old self).can_lend(path, mode)
  claim (fails Mistake) == not @is_declared(path)
  claim if fails Mistake(mistake) { mistake == :unknown_path(path) }
  claim if fails Refusal(refusal) { @explains(refusal, :lend(mode), path) }
  claim if fails Refusal(refusal) and @why_not_lend(path, mode) returns why {
    identical(why, some(refusal))
  }

  claim if fails { identical(self, old self) }
  claim @has_same_values(old self) and identical(@taken, old @taken)
  claim @has_same_loans_except(old self, path, mode)
  claim if succeeds { @has_recorded(old self, :lend(mode), path, old tag) }
  claim if succeeds {
    @loans_on(path, mode).last() is some(loan)
      and loan.number == result
      and @is_newest(loan.value, path, old tag)
      and identical(@loans_on(path, mode), (old self).loans_on(path, mode) + [loan])
  }

  @check(:lend(mode), path)
  loan = Frozen.of(@next_operation(:lend(mode), path, tag))
  match mode {
    :shared => @shared.add(path, loan)
    :exclusive => @exclusive.add(path, loan)
  }

  @last_number
}

// Ends a loan that was made on exactly this path, and returns it. That's the newest one, unless a
// number is given. It's refused if the loan was made on an ancestor or a descendant instead.
pub fn PartMap.return_loan(edit self, path: [Text], number: Int? = none) -> ignorable Operation<Tag>
    fails Refusal<Tag> | Mistake {
  spec mode = if (old self).loans_on(path, :exclusive).is_empty() {
    Mode.shared
  } else {
    Mode.exclusive
  }

  spec before = (old self).loans_on(path, mode)
  spec chosen = before.find_last_where(loan => number is none or number == loan.number)

  claim succeeds == (chosen is not none)
  claim (fails Refusal)
    == (@is_declared(path) and before.is_empty() and @has_overlapping_loan(path, number))

  claim if fails Mistake(mistake) {
    if not @is_declared(path) {
      mistake == :unknown_path(path)
    } else if @is_unlent(path, :shared) and @is_unlent(path, :exclusive) {
      mistake == :nothing_lent(path)
    } else {
      number is some(wanted) and mistake == :unknown_loan(path, wanted)
    }
  }

  // The cause is a loan of another path, and it's the one that I named, if I named one.
  claim if fails Refusal(refusal) {
    @blames_rightly(refusal, :return_loan, path)
      and refusal.cause.path != path
      and if number is none { @has_first_cause(refusal) } else { number == refusal.cause.number }
  }

  claim if fails { identical(self, old self) }
  claim @has_same_values(old self) and identical(@taken, old @taken)
  claim @has_same_loans_except(old self, path, mode)
  claim identical(@history(), (old self).history())
  claim if succeeds and chosen is some(index) {
    identical(result, before[index].value)
      and identical(@loans_on(path, mode), before.without(index))
  }

  // A number ends the very loan that it was given for, and can't be used again.
  claim if succeeds {
    @has_done(result) and (number is none or number == result.number)
  }

  claim if succeeds {
    every other: List<Text>, other_mode: Mode {
      every loan in @loans_on(other, other_mode) { loan.number != result.number }
    }
  }

  (found_mode, index) = @find_loan(:return_loan, path, number)
  edit holds = if found_mode is :shared { @shared } else { @exclusive }
  holds.remove(path, index).into_owned()
}

// Makes a shared loan exclusive, with the same number and tag, and leaves an exclusive one as it
// is. It names its loan as `return_loan` does. It's also refused if another loan overlaps that one.
pub fn PartMap.upgrade(edit self, path: [Text], number: Int? = none) fails Refusal<Tag> | Mistake {
  spec mode = if (old self).loans_on(path, :exclusive).is_empty() {
    Mode.shared
  } else {
    Mode.exclusive
  }

  spec before = (old self).loans_on(path, mode)
  spec chosen = before.find_last_where(loan => number is none or number == loan.number)

  claim succeeds == (chosen is some(at) and (old self).has_no_other_loan(path, before[at].number))
  claim (fails Refusal)
    == (fails
      and @is_declared(path)
      and (chosen is not none or (before.is_empty() and @has_overlapping_loan(path, number))))

  claim if fails Mistake(mistake) {
    if not @is_declared(path) {
      mistake == :unknown_path(path)
    } else if @is_unlent(path, :shared) and @is_unlent(path, :exclusive) {
      mistake == :nothing_to_upgrade(path)
    } else {
      number is some(wanted) and mistake == :unknown_loan_to_upgrade(path, wanted)
    }
  }

  // If my loan is on this path, the cause is another. Otherwise it's what a return would blame.
  claim if fails Refusal(refusal) {
    @blames_rightly(refusal, :upgrade, path)
      and if chosen is some(at) {
        @is_first_other_sharer(refusal.cause, path, before[at].number)
      } else {
        refusal.cause.path != path
          and if number is none {
            @has_first_cause(refusal)
          } else {
            number == refusal.cause.number
          }
      }
  }

  claim if fails or mode is :exclusive { identical(self, old self) }
  claim @has_same_values(old self) and identical(@taken, old @taken)
  claim identical(@history(), (old self).history())
  claim every other: List<Text>, other_mode: Mode {
    other == path or identical(@loans_on(other, other_mode), (old self).loans_on(other, other_mode))
  }

  // The path had just that loan, and still does.
  claim if succeeds and mode is :shared {
    before is [was]
      and @loans_on(path, :exclusive) is [now]
      and now.value.is_upgrade_of(was.value)
      and @loans_on(path, :shared).is_empty()
  }

  // Whether or not it succeeds, the same loans are out.
  claim every other: List<Text>, given: Int {
    @has_loan(other, given) == (old self).has_loan(other, given)
  }

  (found_mode, index) = @find_loan(:upgrade, path, number)
  if found_mode is :exclusive { return }
  if @find_other_sharer(path, index) is some(cause) {
    fail Refusal { action: :upgrade, path, cause, held: cause.path }
  }

  loan = @shared.remove(path, index).into_owned()
  @exclusive.add(path, Frozen.of(Operation { ..loan, action: :lend(:exclusive) }))
}

// Returns another loan that overlaps one of a path's shared loans, by the usual order of causes.
fn PartMap.find_other_sharer(self, path: [Text], index: Size) -> Operation<Tag>? {
  outermost = try @shared.find_overlap(path)
  if outermost != path { return @shared.on(outermost)[0].value }

  oldest_other = if index == 0 { 1 } else { 0 }
  if @shared.on(path).get(oldest_other) is some(loan) { return loan.value }

  inner = try @shared.find_below(path)
  @shared.on(copy path + inner)[0].value
}

// Finds the loan that a return or an upgrade names. Returns its mode, and its place among that
// path's loans.
fn PartMap.find_loan(self, action: Action, path: [Text], number: Int?) -> (Mode, Size)
    fails Refusal<Tag> | Mistake {
  mode = if @exclusive.on(path).is_empty() { Mode.shared } else { Mode.exclusive }
  loans = if mode is :shared { @shared.on(path) } else { @exclusive.on(path) }

  // A path's loans are in order of number.
  last = loans.partition_point(loan => loan.number <= (number else loan.number)) - 1
  if last >= 0 and (number is none or number == loans[last].number) { return (mode, last) }

  if not loans.is_empty() and number is some(wanted) { fail unknown_loan(action, path, wanted) }
  refusal = @refusal(action, path) else fail nothing_lent(action, path)
  wanted = number else fail refusal
  holders = @holds(path)
  cause = holders.first_where(held => held.number == wanted and held.action is :lend(_))
    else fail unknown_loan(action, path, wanted)

  fail Refusal { action, path, cause, held: cause.path }
}

fn nothing_lent(action: Action, path: [Text]) -> Mistake {
  if action is :upgrade { :nothing_to_upgrade(path) } else { :nothing_lent(path) }
}

fn unknown_loan(action: Action, path: [Text], number: Int) -> Mistake {
  if action is :upgrade {
    :unknown_loan_to_upgrade(path, number)
  } else {
    :unknown_loan(path, number)
  }
}
