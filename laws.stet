// Laws about several calls. They're only here to be proved, and users can't import them.

import ./marks { overlap }
import ./movable_parts { Mistake, Mode, Operation, PartMap, Refusal, Shape, Status }

pub type Change = take | refill | lend(Mode) | return_loan(Int?) | upgrade(Int?) | remove

// Whatever is done to one part, a part beside it can be taken or lent exactly when it could before.
pub fn change_beside(edit map: PartMap<Text>, change: Change, path: [Text], sibling: [Text]) {
  claim if not overlap(path, sibling) {
    map.can_take(sibling) == (old map).can_take(sibling)
      and map.can_share(sibling) == (old map).can_share(sibling)
  }

  match change {
    :take => map.take(path, "")
    :refill => map.refill(path)
    :lend(mode) => map.lend(path, mode, "")
    :return_loan(number) => map.return_loan(path, number)
    :upgrade(number) => map.upgrade(path, number)
    :remove => if path is [name] { map.remove(name) }
  }
}

// Nor does its status change.
pub fn status_beside(edit map: PartMap<Text>, change: Change, path: [Text], sibling: [Text]) {
  claim if not overlap(path, sibling) {
    every status: Status {
      map.has_status(sibling, status) == (old map).has_status(sibling, status)
    }
  }

  spec before = map
  change_beside(edit map, change, path, sibling) catch _ {}

  // A removal only ends the paths inside its own value.
  prove every smallest: List<Text> {
    if sibling.is_prefix_of(smallest) and not overlap(path, sibling) {
      map.is_solid(smallest) == before.is_solid(smallest)
    }
  }

  // Before and after, a part's loans are those on the way down to it, which the change wasn't on.
  prove every smallest: List<Text> {
    if sibling.is_prefix_of(smallest) and not overlap(path, sibling) and map.is_solid(smallest) {
      map.status_of_solid(smallest) == before.status_of_solid(smallest)
    }
  } by {
    map.loans_above_decide(smallest, :shared)
    map.loans_above_decide(smallest, :exclusive)
    before.loans_above_decide(smallest, :shared)
    before.loans_above_decide(smallest, :exclusive)
  }

  proof if not overlap(path, sibling) { map.smallest_parts_decide_status(before, sibling) }
}

// A whole that isn't lent can be taken again after any refills, in any order and of any size, that
// between them include each of its smallest missing parts.
pub fn refill_all(edit map: PartMap<Text>, whole: [Text], refills: [List<Text>]) {
  proved require map.is_declared(whole) and map.paths_fit_in_lists()
  proved require map.is_unlent(whole, :shared) and map.is_unlent(whole, :exclusive)
  proved require every path in refills { whole.is_prefix_of(path) and map.is_declared(path) }
  proved require every smallest: List<Text> {
    if whole.is_prefix_of(smallest)
        and map.is_solid(smallest)
        and map.taken_by(smallest) is not none {
      any path in refills { path.is_prefix_of(smallest) }
    }
  }

  claim succeeds and map.can_take(whole)

  for done, path in refills {
    invariant every smallest: List<Text> {
      if map.is_solid(smallest) and map.taken_by(smallest) is not none {
        (old map).taken_by(smallest) is not none
          and every earlier in refills[..done] { not earlier.is_prefix_of(smallest) }
      }
    }

    map.refill(path) catch Mistake.nothing_missing(_) {}
  }

  proof map.smallest_parts_decide(whole)
}

// A refused return tells me where the loan is: the same call works on the path of its cause, and if
// I gave a number, the cause is that loan.
pub fn return_as_told(edit map: PartMap<Text>, path: [Text], number: Int?) -> Bool {
  claim if succeeds { result }

  _ = map.return_loan(path, number) catch Refusal(refusal) {
    loan = map.return_loan(refusal.cause.path, number) catch _ { return false }
    return number is none or loan == refusal.cause
  }

  true
}

// Whatever comes of an upgrade, I can still return any loan by the number that I was given.
pub fn return_after_upgrade(
  edit map: PartMap<Text>,
  path: [Text],
  number: Int?,
  lent: [Text],
  given: Int,
) -> Operation<Text> {
  proved require map.has_loan(lent, given)
  claim succeeds and result.number == given and result.tag == (old map).history()[given - 1].tag

  map.upgrade(path, number) catch _ {}
  map.return_loan(lent, given)
}

// A number names just one operation, whether or not that's still in force.
pub proof fn numbers_are_unique(map: PartMap<Text>, a: Operation<Text>, b: Operation<Text>) {
  require map.history().has(a) and map.history().has(b)
  claim (a.number == b.number) == (a == b)
}

// The cause of a refusal is always among the holds that are reported for that part.
pub fn cause_and_holds(
  map: PartMap<Text>,
  path: [Text],
) -> (Refusal<Text>?, List<Operation<Text>>) {
  claim if succeeds and result.0 is some(refusal) { result.1.has(refusal.cause) }

  (map.why_not_take(path), map.holds(path))
}

pub type Call =
  | change(Change, List<Text>)
  | declare(Text, Shape)
  | save
  | go_back(Int)
  | join(Int)
  | discard(Int)

// Going back restores the state that was saved, whatever has happened since, unless that very point
// was discarded.
pub fn go_back_after(edit map: PartMap<Text>, calls: [Call]) {
  claim succeeds and map.has_same_state(old map)

  start = map.save()
  spec saved = map.point(start)
  for call in calls {
    invariant identical(map.point(start), saved)

    {
      match call {
        :change(change, path) => change_beside(edit map, change, path, [])
        :declare(name, shape) => map.declare(name, shape, "")
        :save => { _ = map.save() }
        :go_back(number) => map.go_back(number)
        :join(number) => map.join(number)
        :discard(number) => if number != start { map.discard(number) }
      }
    } catch _ {}
  }

  map.go_back(start)
}

// The answer to a question only depends on that state. For `entries`, that's only tested.
pub proof fn same_state_same_answers(
  a: PartMap<Text>,
  b: PartMap<Text>,
  path: List<Text>,
  mode: Mode,
) {
  require a.has_same_state(b)
  claim a.has(path) == b.has(path)
  claim if a.why_not_take(path) returns why { b.why_not_take(path) == why }
  claim if a.why_not_lend(path, mode) returns why { b.why_not_lend(path, mode) == why }
  claim if a.holds(path) returns holds { b.holds(path) == holds }
}

pub proof fn same_state_same_status(a: PartMap<Text>, b: PartMap<Text>, path: List<Text>) {
  require a.has_same_state(b) and a.paths_fit_in_lists() and a.is_declared(path)
  claim if a.status(path) returns first and b.status(path) returns second { first == second }

  a.smallest_parts_decide_status(b, path)
  a.has_one_status(path)
}
