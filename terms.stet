// The terms in which the map's claims are written. None of this is compiled.

part of movable_parts

pub spec fn PartMap.is_declared(self, path: [Text]) -> Bool {
  path.size > 0 and leads_somewhere(@declared.shapes(), path)
}

// Whether a path names one of the smallest parts, which have none of their own.
pub spec fn PartMap.is_solid(self, path: [Text]) -> Bool {
  path.size > 0 and leads_to_solid(@declared.shapes(), path)
}

// The take that has left all of a part missing, whether it was of that part or of an ancestor.
pub spec fn PartMap.taken_by(self, path: [Text]) -> Frozen<Operation<Tag>>? {
  @taken.cover(path)?.operation
}

// Whether such a part is missing on just some of the branches that have been joined.
pub spec fn PartMap.is_maybe_taken(self, path: [Text]) -> Bool {
  @taken.cover(path) is some(hold) and hold.is_maybe
}

// The loans that were made on exactly this path and haven't been returned, oldest first.
pub spec fn PartMap.loans_on(self, path: [Text], mode: Mode) -> [Frozen<Operation<Tag>>] {
  match mode {
    :shared => @shared.at(path)
    :exclusive => @exclusive.at(path)
  }
}

// Every declaration, take and loan that has succeeded, as it was made, oldest first.
pub spec fn PartMap.history(self) -> [Operation<Tag>] { @past }

// The map as it was at a point, if that's been saved and not discarded.
pub spec fn PartMap.point(self, number: Int) -> PartMap<Tag>? { @points.get(number) }

// How many points have ever been saved.
pub spec fn PartMap.saves(self) -> Int { @last_point }

// Whether this is exactly what the operation with its number was, or else that loan upgraded.
pub spec fn PartMap.has_done(self, operation: Operation<Tag>) -> Bool { is_in(@past, operation) }

spec fn is_in<Tag: Owned + Copy>(past: [Operation<Tag>], operation: Operation<Tag>) -> Bool {
  1 <= operation.number <= past.size
    and (identical(past[operation.number - 1], operation)
      or operation.is_upgrade_of(past[operation.number - 1]))
}

// Whether this is a shared loan made exclusive, and otherwise just as it was.
pub spec fn Operation.is_upgrade_of(self, loan: Operation<Tag>) -> Bool {
  loan.action == :lend(:shared)
    and @action == :lend(:exclusive)
    and @number == loan.number
    and @path == loan.path
    and identical(@tag, loan.tag)
}

// Whether a map's history is an earlier one's and then one operation, with what its caller gave.
pub spec fn PartMap.has_recorded(
  self,
  earlier: PartMap<Tag>,
  action: Action,
  path: [Text],
  tag: Tag,
) -> Bool {
  @past.last() is some(newest)
    and identical(@past, earlier.past + [newest])
    and newest.action == action
    and @is_newest(newest, path, tag)
}

// Whether nothing in a part is missing.
pub spec fn PartMap.is_complete(self, path: [Text]) -> Bool {
  every inner: List<Text> {
    if path.is_prefix_of(inner) and @is_declared(inner) { @taken_by(inner) is none }
  }
}

// Whether there's no loan in this mode of a part, an ancestor or a descendant.
pub spec fn PartMap.is_unlent(self, path: [Text], mode: Mode) -> Bool {
  every other: List<Text> {
    if overlap(other, path) { @loans_on(other, mode).is_empty() }
  }
}

// Whether there's a loan of a part, an ancestor or a descendant, with this number if one is given.
pub spec fn PartMap.has_overlapping_loan(self, path: [Text], number: Int?) -> Bool {
  any other: List<Text>, mode: Mode {
    overlap(other, path)
      and any loan in @loans_on(other, mode) { number is none or number == loan.number }
  }
}

// Whether the loan with this number is out on exactly this path, in either mode.
pub spec fn PartMap.has_loan(self, path: [Text], number: Int) -> Bool {
  (any loan in @loans_on(path, :shared) { loan.number == number })
    or any loan in @loans_on(path, :exclusive) { loan.number == number }
}

// Whether there's no loan of a part, an ancestor or a descendant, but the one with this number.
pub spec fn PartMap.has_no_other_loan(self, path: [Text], number: Int) -> Bool {
  every other: List<Text>, mode: Mode {
    if overlap(other, path) {
      every loan in @loans_on(other, mode) { loan.number == number }
    }
  }
}

pub spec fn PartMap.can_take(self, path: [Text]) -> Bool {
  @can_share(path) and @is_unlent(path, :shared)
}

pub spec fn PartMap.can_share(self, path: [Text]) -> Bool {
  @is_declared(path) and @is_complete(path) and @is_unlent(path, :exclusive)
}

pub spec fn PartMap.can_lend(self, path: [Text], mode: Mode) -> Bool {
  if mode is :shared { @can_share(path) } else { @can_take(path) }
}

// Whether an operation is a take that has left all of a part missing, or a loan that was made on it
// and hasn't been returned.
pub spec fn PartMap.is_held_by(self, path: [Text], operation: Operation<Tag>) -> Bool {
  (@taken_by(path) is some(hold) and identical(hold.value, operation))
    or (operation.action is :lend(mode)
      and any loan in @loans_on(path, mode) { identical(loan.value, operation) })
}

// Whether an operation holds a part, an ancestor or a descendant.
pub spec fn PartMap.is_partly_held_by(self, path: [Text], operation: Operation<Tag>) -> Bool {
  any held: List<Text> { overlap(held, path) and @is_held_by(held, operation) }
}

// Whether there's a loan in this mode of a part or an ancestor.
pub spec fn PartMap.is_lent(self, path: [Text], mode: Mode) -> Bool {
  match mode {
    :shared => @shared.cover(path) is not none
    :exclusive => @exclusive.cover(path) is not none
  }
}

// The status of one of the smallest parts. The map's claims let it be held in at most one way.
pub spec fn PartMap.status_of_solid(self, path: [Text]) -> Status {
  if @is_maybe_taken(path) { return :maybe_taken }
  if @taken_by(path) is not none { return :taken }
  if @is_lent(path, :exclusive) { return :lent(:exclusive) }
  if @is_lent(path, :shared) { :lent(:shared) } else { :present }
}

// Whether each of a whole's smallest parts has this status.
pub spec fn PartMap.is_all(self, whole: [Text], status: Status) -> Bool {
  every smallest: List<Text> {
    if whole.is_prefix_of(smallest) and @is_solid(smallest) { @status_of_solid(smallest) == status }
  }
}

// Whether a whole's smallest parts differ.
pub spec fn PartMap.is_mixed(self, whole: [Text]) -> Bool {
  not @is_all(whole, :present)
    and not @is_all(whole, :taken)
    and not @is_all(whole, :maybe_taken)
    and not @is_all(whole, :lent(:shared))
    and not @is_all(whole, :lent(:exclusive))
}

pub spec fn PartMap.has_status(self, whole: [Text], status: Status) -> Bool {
  if status is :mixed { @is_mixed(whole) } else { @is_all(whole, status) }
}

// Whether an entry is a part of this whole that's alike all the way through, and that's only shown
// apart because each larger part around it is mixed.
pub spec fn PartMap.is_entry_of(self, whole: [Text], entry: Entry) -> Bool {
  whole.is_prefix_of(entry.path)
    and @is_declared(entry.path)
    and entry.status is not :mixed
    and @is_all(entry.path, entry.status)
    and every depth in max(whole.size, 1)..entry.path.size { @is_mixed(entry.path[..depth]) }
}

// Whether each of a whole's smallest parts is in one of these entries.
pub spec fn PartMap.lists_all_of(self, whole: [Text], entries: [Entry]) -> Bool {
  every smallest: List<Text> {
    if whole.is_prefix_of(smallest) and @is_solid(smallest) {
      any entry in entries { entry.path.is_prefix_of(smallest) }
    }
  }
}

// Whether the entries from `first` on come in the order in which their parts were declared.
pub spec fn PartMap.is_in_declared_order(self, entries: [Entry], first: Size) -> Bool {
  every later in first..entries.size {
    every earlier in first..later {
      leads_earlier(@declared.shapes(), entries[earlier].path, entries[later].path)
    }
  }
}

pub spec fn PartMap.explains(self, refusal: Refusal<Tag>, action: Action, path: [Text]) -> Bool {
  @blames_rightly(refusal, action, path) and @has_first_cause(refusal)
}

// Whether a refusal is about this request, and blames an earlier operation on an overlapping path
// that's still in force and in the way.
pub spec fn PartMap.blames_rightly(
  self,
  refusal: Refusal<Tag>,
  action: Action,
  path: [Text],
) -> Bool {
  cause = refusal.cause
  is_in_the_way = match cause.action {
    :declare => action is :declare
      and identical(@declared.records().get(refusal.held.first() else ""), some(cause))
    :take => action is not :refill | :return_loan | :remove | :upgrade
      and @taken_by(refusal.held) is some(hold)
      and identical(hold.value, cause)
    :lend(mode) => (mode is :exclusive or action != :lend(:shared))
      and any loan in @loans_on(refusal.held, mode) { identical(loan.value, cause) }
    :refill | :return_loan | :remove | :upgrade => false
  }

  is_split = cause.action is :take and @taken_by(cause.path) is none
  refusal.action == action
    and refusal.path == path
    and is_in_the_way
    and @has_done(cause)
    and overlap(cause.path, path)
    and @is_declared(refusal.held)
    and overlap(refusal.held, path)
    and (refusal.held == cause.path or is_split)
    and refusal.is_maybe_taken == (cause.action is :take and @is_maybe_taken(refusal.held))
}

// The order of causes: an exclusive loan, then a shared one, then a take, and within one kind the
// outermost ancestor, and a path's oldest loan.
pub spec fn PartMap.has_first_cause(self, refusal: Refusal<Tag>) -> Bool {
  path = refusal.path
  match refusal.cause.action {
    :lend(mode) => (mode is :exclusive or @is_unlent(path, :exclusive))
      and @loans_on(refusal.held, mode).first() is some(oldest)
      and identical(oldest.value, refusal.cause)
      and every outer: List<Text> {
        if outer.is_prefix_of(path) and @loans_on(outer, mode).size > 0 {
          refusal.cause.path.is_prefix_of(outer)
        }
      }
    :take => @is_unlent(path, :exclusive)
      and (refusal.action == :lend(:shared) or @is_unlent(path, :shared))
      and if @taken_by(path) is some(hold) { identical(hold.value, refusal.cause) }
    :declare | :refill | :return_loan | :remove | :upgrade => true
  }
}

// Whether a cause comes first in that order among the shared loans, leaving out the one numbered.
pub spec fn PartMap.is_first_other_sharer(
  self,
  cause: Operation<Tag>,
  path: [Text],
  number: Int,
) -> Bool {
  cause.number != number
    and (every loan in @loans_on(cause.path, :shared) {
      loan.number == number or cause.number <= loan.number
    })
    and every outer: List<Text> {
      every loan in @loans_on(outer, :shared) {
        if outer.is_prefix_of(path) and loan.number != number { cause.path.is_prefix_of(outer) }
      }
    }
}

// The mode of the loans on exactly this path, which the map's claims say is the same for them all.
pub spec fn PartMap.mode_on(self, path: [Text]) -> Mode {
  if @loans_on(path, :exclusive).is_empty() { :shared } else { :exclusive }
}

// The loan that a return or an upgrade names: the one on exactly this path with this number, or if
// there's no number, the newest there.
pub spec fn PartMap.named_loan(self, path: [Text], number: Int?) -> Frozen<Operation<Tag>>? {
  @loans_on(path, @mode_on(path))[try @named_index(path, number)]
}

// That loan's place among its path's loans.
pub spec fn PartMap.named_index(self, path: [Text], number: Int?) -> Int? {
  @loans_on(path, @mode_on(path)).find_last_where(loan => number is none or number == loan.number)
}

// Whether a path has no loan of its own, but an ancestor or a descendant has one that could be the
// one that was meant.
pub spec fn PartMap.is_wrong_path(self, path: [Text], number: Int?) -> Bool {
  @is_declared(path) and @loan_count(path) == 0 and @has_overlapping_loan(path, number)
}

// Whether a refusal blames a loan of another path, which is the one numbered, if one was.
pub spec fn PartMap.explains_wrong_path(
  self,
  refusal: Refusal<Tag>,
  action: Action,
  path: [Text],
  number: Int?,
) -> Bool {
  @blames_rightly(refusal, action, path)
    and refusal.cause.path != path
    and if number is none { @has_first_cause(refusal) } else { number == refusal.cause.number }
}

// Whether this is the mistake for a return or an upgrade that finds no loan, and none to blame.
pub spec fn PartMap.explains_no_loan(
  self,
  mistake: Mistake,
  action: Action,
  path: [Text],
  number: Int?,
) -> Bool {
  if not @is_declared(path) { return mistake is :unknown_path(given) and given == path }

  is_unlent = @is_unlent(path, :shared) and @is_unlent(path, :exclusive)
  match (action, mistake) {
    (:return_loan, :nothing_lent(given)) | (:upgrade, :nothing_to_upgrade(given)) =>
      is_unlent and given == path
    (:return_loan, :unknown_loan(given, loan))
      | (:upgrade, :unknown_loan_to_upgrade(given, loan)) =>
        not is_unlent and given == path and number == loan
    else => false
  }
}

// Whether a map has an earlier one's loans, in order, apart from the one that's named.
pub spec fn PartMap.has_returned(self, earlier: PartMap<Tag>, path: [Text], number: Int?) -> Bool {
  mode = earlier.mode_on(path)
  @has_same_loans_except(earlier, path, mode)
    and earlier.named_index(path, number) is some(index)
    and identical(@loans_on(path, mode), earlier.loans_on(path, mode).without(index))
}

// Whether a map has an earlier one's loans, except that a path's only loan is now exclusive.
pub spec fn PartMap.has_upgraded(self, earlier: PartMap<Tag>, path: [Text]) -> Bool {
  earlier.loans_on(path, :shared) is [was]
    and @loans_on(path, :exclusive) is [now]
    and now.value.is_upgrade_of(was.value)
    and @loans_on(path, :shared).is_empty()
    and every other: List<Text>, mode: Mode {
      other == path or identical(@loans_on(other, mode), earlier.loans_on(other, mode))
    }
}

// Whether this is the record of the map's latest operation, with what its caller gave.
pub spec fn PartMap.is_newest(self, operation: Operation<Tag>, path: [Text], tag: Tag) -> Bool {
  operation.number == @last_number and operation.path == path and identical(operation.tag, tag)
}

// Whether each value has the shape that its declaration gave.
spec fn has_past_shapes<Tag: Owned + Copy>(
  declared: Declared<Operation<Tag>>,
  past_shapes: SpecMap<Int, Shape>,
) -> Bool {
  every name, declaration in declared.records() {
    identical(declared.shapes().get(name), past_shapes.get(declaration.number))
  }
}

spec fn is_take_of<Tag: Owned + Copy>(
  operation: Operation<Tag>,
  path: [Text],
  past: [Operation<Tag>],
) -> Bool {
  operation.action is :take
    and operation.path.size > 0
    and operation.path.is_prefix_of(path)
    and is_in(past, operation)
}

spec fn are_loans<Tag: Owned + Copy>(
  loans: [Frozen<Operation<Tag>>],
  path: [Text],
  mode: Mode,
  past: [Operation<Tag>],
) -> Bool {
  is_oldest_first(loans) and every loan in loans {
    loan.action == :lend(mode) and loan.path == path and is_in(past, loan.value)
  }
}

spec fn is_oldest_first<Tag: Owned + Copy>(loans: [Frozen<Operation<Tag>>]) -> Bool {
  every later in 0..loans.size {
    every earlier in 0..later { loans[earlier].number < loans[later].number }
  }
}

// Whether two maps have values with the same names and shapes, in the same order.
pub spec fn PartMap.has_same_values(self, other: PartMap<Tag>) -> Bool {
  identical(@declared.shapes(), other.declared.shapes())
}

spec fn PartMap.has_same_values_in_any_order(self, other: PartMap<Tag>) -> Bool {
  every name: Text {
    identical(@declared.shapes().get(name), other.declared.shapes().get(name))
  }
}

pub spec fn PartMap.has_same_loans(self, other: PartMap<Tag>) -> Bool {
  identical(@shared, other.shared) and identical(@exclusive, other.exclusive)
}

// Whether two maps have the same values, takes and loans, which is all that any question reads.
pub spec fn PartMap.has_same_state(self, other: PartMap<Tag>) -> Bool {
  @has_same_values(other)
    and identical(@declared.records(), other.declared.records())
    and identical(@taken, other.taken)
    and @has_same_loans(other)
}

// Whether two maps have the same loans, apart from those in one mode on one path.
pub spec fn PartMap.has_same_loans_except(
  self,
  other: PartMap<Tag>,
  path: [Text],
  mode: Mode,
) -> Bool {
  every each_path: List<Text>, each_mode: Mode {
    (each_path == path and each_mode == mode)
      or identical(@loans_on(each_path, each_mode), other.loans_on(each_path, each_mode))
  }
}

pub spec fn PartMap.can_join(self, other: PartMap<Tag>) -> Bool {
  @has_same_declarations(other) and @admits_loans_of(other) and other.admits_loans_of(self)
}

pub spec fn PartMap.has_same_declarations(self, other: PartMap<Tag>) -> Bool {
  every name: Text {
    identical(@declared.records().get(name), other.declared.records().get(name))
  }
}

// Whether each loan of another branch is out on this one too, or could be made on it.
pub spec fn PartMap.admits_loans_of(self, other: PartMap<Tag>) -> Bool {
  every path: List<Text>, mode: Mode {
    every loan in other.loans_on(path, mode) {
      @can_lend(path, mode) or @has_loan(path, loan.number)
    }
  }
}

pub spec fn PartMap.explains_join_failure(
  self,
  other: PartMap<Tag>,
  failure: JoinFailure<Tag>,
) -> Bool {
  match failure {
    :one_branch_only(declaration) => @is_oldest_unshared(other, declaration)
    :clash(older, newer) => @has_same_declarations(other)
      and older.number < newer.number
      and (@is_clash(other, older, newer)
        or @is_clash(other, newer, older)
        or other.is_clash(self, older, newer)
        or other.is_clash(self, newer, older))
  }
}

// Whether just one of two branches has this declaration, and they share all that are older.
pub spec fn PartMap.is_oldest_unshared(
  self,
  other: PartMap<Tag>,
  declaration: Operation<Tag>,
) -> Bool {
  name = declaration.path.first() else return false
  identical(@declared.records().get(name), some(declaration))
      != identical(other.declared.records().get(name), some(declaration))
    and every each: Text {
      identical(@declared.records().get(each), other.declared.records().get(each))
        or ((if @declared.records().get(each) is some(ours) { ours.number >= declaration.number })
          and if other.declared.records().get(each) is some(theirs) {
            theirs.number >= declaration.number
          })
    }
}

// Whether a loan on this branch overlaps a different hold on the other, and they aren't both shared
// loans.
pub spec fn PartMap.is_clash(
  self,
  other: PartMap<Tag>,
  loan: Operation<Tag>,
  hold: Operation<Tag>,
) -> Bool {
  loan.action is :lend(mode)
    and @is_held_by(loan.path, loan)
    and other.is_partly_held_by(loan.path, hold)
    and hold.number != loan.number
    and (mode is :exclusive or hold.action != :lend(:shared))
}

// Whether a map stands for having come by either of two branches.
pub spec fn PartMap.is_join_of(self, a: PartMap<Tag>, b: PartMap<Tag>) -> Bool {
  allows_what_both_do = every path: List<Text> {
    @can_take(path) == (a.can_take(path) and b.can_take(path))
      and @can_share(path) == (a.can_share(path) and b.can_share(path))
  }

  has_their_loans = every path: List<Text> {
    a.are_joined_loans(b, path, @exclusive.at(path), @shared.at(path))
  }

  allows_what_both_do and has_their_loans and every smallest: List<Text> {
    if @is_solid(smallest) { @is_missing_as_joined(a, b, smallest) }
  }
}

// Whether these are a path's loans on either of two branches, each once. One that's been upgraded
// on just one of them is exclusive.
spec fn PartMap.are_joined_loans(
  self,
  other: PartMap<Tag>,
  path: [Text],
  exclusive: [Frozen<Operation<Tag>>],
  shared: [Frozen<Operation<Tag>>],
) -> Bool {
  has_each_once(exclusive, @exclusive.at(path), other.exclusive.at(path))
    and if exclusive.first() is some(kept) {
      shared.is_empty()
        and (every loan in @shared.at(path) { kept.value.is_upgrade_of(loan.value) })
        and every loan in other.shared.at(path) { kept.value.is_upgrade_of(loan.value) }
    } else {
      has_each_once(shared, @shared.at(path), other.shared.at(path))
    }
}

// A smallest part is missing if it is on either branch, and is held by the older take. It's only
// taken for sure if it is on both.
pub spec fn PartMap.is_missing_as_joined(
  self,
  a: PartMap<Tag>,
  b: PartMap<Tag>,
  smallest: [Text],
) -> Bool {
  (first, second) = (a.taken_by(smallest), b.taken_by(smallest))
  hold = @taken_by(smallest) else return first is none and second is none
  is_sure = a.status_of_solid(smallest) is :taken and b.status_of_solid(smallest) is :taken
  (identical(first, some(hold)) or identical(second, some(hold)))
    and (if first is some(rival) { hold.number <= rival.number })
    and (if second is some(rival) { hold.number <= rival.number })
    and @status_of_solid(smallest) == if is_sure { Status.taken } else { Status.maybe_taken }
}

// Whether a list has just the loans of two others, each once, oldest first.
spec fn has_each_once<Tag: Owned + Copy>(
  loans: [Frozen<Operation<Tag>>],
  a: [Frozen<Operation<Tag>>],
  b: [Frozen<Operation<Tag>>],
) -> Bool {
  is_oldest_first(loans)
    and (every loan in loans { includes(a, loan) or includes(b, loan) })
    and (every loan in a { includes(loans, loan) })
    and (every loan in b { includes(loans, loan) })
}

// Whether each of a whole's smallest parts has the same status in another map.
pub spec fn PartMap.has_same_statuses(self, other: PartMap<Tag>, whole: [Text]) -> Bool {
  every smallest: List<Text> {
    if whole.is_prefix_of(smallest) and @is_solid(smallest) {
      @status_of_solid(smallest) == other.status_of_solid(smallest)
    }
  }
}

// How many loans were made on exactly this path and haven't been returned.
pub spec fn PartMap.loan_count(self, path: [Text]) -> Int {
  @loans_on(path, :shared).size + @loans_on(path, :exclusive).size
}

// Whether there's a path on which a point has fewer than two loans, and this map has more. Counting
// no higher is what lets a loop end even if every round adds a loan.
pub spec fn PartMap.has_gained_loans(self, point: PartMap<Tag>) -> Bool {
  any path: List<Text> {
    point.loan_count(path) < 2 and @loan_count(path) > point.loan_count(path)
  }
}

// Whether each declared part has a smallest part on a real path (see core/real_paths.stet). That's
// so of any map that a program could hold.
pub spec fn PartMap.paths_fit_in_lists(self) -> Bool {
  every path: List<Text> {
    extended_to_solid(@declared.shapes(), path).size <= max_list_size
  }
}
