// Compares the package with a model that never folds anything, and looks at every smallest part.

import movable_parts { Action, Entry, Mistake, Mode, Operation, PartMap, Refusal, Shape, Status }

type Route = List<Text>

// A take or a loan, with the smallest parts that it still holds.
data Hold { operation: Operation<Int>, leaves: List<Route> }

// `paths` has every value and part, each one after its parent.
type Model { paths: List<Route>, holds: List<Hold> = [], last_number: Int }

fn is_within(inner: [Text], outer: [Text]) -> Bool {
  inner.size >= outer.size and inner[..outer.size] == outer
}

fn Model.children(self, path: [Text]) -> List<Route> {
  @paths.filter(other => other.size == path.size + 1 and is_within(other, path))
}

fn Model.leaves(self, path: [Text]) -> List<Route> {
  @paths.filter(other => is_within(other, path) and @children(other).is_empty())
}

fn Model.holding(self, path: [Text]) -> List<Operation<Int>> {
  @holds.filter(hold => hold.leaves.any(leaf => is_within(leaf, path))).map(hold => hold.operation)
}

fn Model.loans(self, path: [Text]) -> List<Operation<Int>> {
  @holding(path).filter(held => held.path == path and held.action is :lend(_))
}

fn Model.holds_all_of(self, operation: Operation<Int>, path: [Text]) -> Bool {
  @leaves(path).all(leaf => @holding(leaf).has(operation))
}

fn Model.blockers(self, action: Action, path: [Text]) -> List<Operation<Int>> {
  @holding(path).filter(earlier => match action {
    :lend(:shared) => earlier.action != :lend(:shared)
    :refill | :return_loan => earlier.action != :take
    else => true
  })
}

// The blockers that a refusal may name, by the order of causes in NOTES.md.
fn Model.causes(self, action: Action, path: [Text]) -> List<Operation<Int>> {
  blockers = @blockers(action, path)
  kinds = [Action.lend(:exclusive), :lend(:shared), :take]
  kind = kinds.first_where(wanted => blockers.any(held => held.action == wanted)) else return []
  rivals = blockers.filter(held => held.action == kind)
  above = rivals.filter(held => is_within(path, held.path) and @holds_all_of(held, path))
  if above.min_by(held => (held.path.size, held.number)) is some(outermost) { return [outermost] }
  rivals.filter(held => rivals.all(other => other.path != held.path or other.number >= held.number))
}

fn Model.hold(edit self, action: Action, path: [Text], tag: Int) {
  @last_number += 1
  operation = Operation { number: @last_number, action, path, tag }
  @holds.push(Hold { operation, leaves: @leaves(path) })
}

fn Model.status(self, path: [Text]) -> Status {
  statuses = @leaves(path).map(leaf => match @holding(leaf).first()?.action {
    some(:lend(mode)) => Status.lent(mode)
    some(_) => Status.taken
    none => Status.present
  })

  if statuses.all(status => status == statuses[0]) { statuses[0] } else { :mixed }
}

fn Model.entries(self, path: [Text]) -> List<Entry> {
  if path.is_empty() or @status(path) is :mixed {
    return @children(path).flat_map(child => @entries(child))
  }

  [Entry { path, status: @status(path) }]
}

fn Model.shape(self, path: [Text]) -> Shape fails movable_parts.RepeatedName {
  Shape.nested(@children(path).map(child => (child[path.size], @shape(child))))
}

// Each number picks the parent of a new part from those so far, or else makes it a value. Names
// only differ among siblings, so the same ones come up at every level.
fn start(parents: [u8]) -> (PartMap<Int>, Model) {
  var model = Model { paths: [["0"]], last_number: 0 }, parts = PartMap<Int>.new()
  for pick in parents {
    parent = copy model.paths.get(Int(pick) % (model.paths.size + 1)) else []
    model.paths.push(parent + [Text("{model.children(parent).size}")])
  }

  for value in model.children([]) {
    parts.declare(value[0], model.shape(value), 0)
    model.last_number += 1
  }

  (parts, model)
}

// `return_number` may name any operation so far, or none of them.
type Step = take | refill | lend(Mode) | return_newest | return_oldest | return_number(u8)

// Makes a call that has to be refused, because of one of the blockers, and change nothing.
fn expect_refusal(
  edit parts: PartMap<Int>,
  model: Model,
  action: Action,
  path: [Text],
  call: fn(edit PartMap<Int>) fails Refusal<Int> | Mistake,
) {
  before = copy parts
  call(edit parts) catch Refusal(refusal) {
    expect refusal.action == action and refusal.path == path
    expect model.causes(action, path).has(refusal.cause)
    expect is_within(path, refusal.held) or is_within(refusal.held, path)
    expect model.holds_all_of(refusal.cause, refusal.held)
    expect (refusal.held == refusal.cause.path)
      == model.holds_all_of(refusal.cause, refusal.cause.path)
    if action is :take { expect before.why_not_take(path) == refusal }
    if action is :lend(mode) { expect before.why_not_lend(path, mode) == refusal }
    expect parts.entries() == before.entries() and parts.holds() == before.holds()
    return
  }

  panic("{action} of {path} wasn't refused")
}

fn run(edit parts: PartMap<Int>, edit model: Model, step: Step, path: [Text], tag: Int) {
  match step {
    :take => if model.blockers(:take, path).is_empty() {
      parts.take(path, tag)
      model.hold(:take, path, tag)
    } else {
      expect_refusal(edit parts, model, :take, path, (edit map) => map.take(path, tag))
    }
    :lend(mode) => if model.blockers(:lend(mode), path).is_empty() {
      model.hold(:lend(mode), path, tag)
      expect parts.lend(path, mode, tag) == model.last_number
    } else {
      expect_refusal(edit parts, model, :lend(mode), path, (edit map) => {
        map.lend(path, mode, tag)
      })
    }
    :refill => if not model.blockers(:refill, path).is_empty() {
      expect_refusal(edit parts, model, :refill, path, (edit map) => map.refill(path))
    } else if model.holding(path).is_empty() {
      expect parts.refill(path) fails Mistake.nothing_missing(path)
    } else {
      parts.refill(path)
      for edit hold in model.holds { hold.leaves.retain(leaf => not is_within(leaf, path)) }
    }
    :return_newest => run_return(edit parts, edit model, path, none)
    :return_oldest => run_return(edit parts, edit model, path, model.loans(path).first()?.number)
    :return_number(pick) =>
      run_return(edit parts, edit model, path, Int(pick) % (model.last_number + 2))
  }
}

fn run_return(edit parts: PartMap<Int>, edit model: Model, path: [Text], number: Int?) {
  loans = model.loans(path)
  nearby = model.blockers(:return_loan, path)
  if loans.last_where(held => number is none or number == held.number) is some(loan) {
    expect parts.return_loan(path, number) == loan
    model.holds.retain(hold => hold.operation != loan)
  } else if nearby.is_empty() {
    expect parts.return_loan(path, number) fails Mistake.nothing_lent(path)
  } else if number is some(wanted) {
    if loans.is_empty() and nearby.first_where(held => held.number == wanted) is some(cause) {
      refusal = Refusal { action: :return_loan, path, cause, held: cause.path }
      expect parts.return_loan(path, wanted) fails Refusal(refusal)
    } else {
      expect parts.return_loan(path, wanted) fails Mistake.unknown_loan(path, wanted)
    }
  } else {
    expect_refusal(edit parts, model, :return_loan, path, (edit map) => {
      map.return_loan(path, number)
    })
  }
}

fn expect_agreement(parts: PartMap<Int>, model: Model) {
  expect parts.entries() == model.entries([]) and parts.holds() == model.holding([])
  for path in model.paths {
    expect parts.status(path) == model.status(path)
    expect parts.entries(path) == model.entries(path)
    expect parts.holds(path) == model.holding(path)
    expect (parts.why_not_take(path) is none) == (model.status(path) is :present)
    for mode in Mode.all {
      expect (parts.why_not_lend(path, mode) is none)
        == model.blockers(:lend(mode), path).is_empty()
    }
  }
}

// With few parts, steps often meet.
type Parents = List<u8> where it.size <= 9

test "it agrees with the model, for any shapes" (parents: Parents, steps: List<(Step, u8)>) {
  var (parts, model) = start(parents)
  for tag, (step, pick) in steps {
    path = copy model.paths[Int(pick) % model.paths.size]
    run(edit parts, edit model, step, path, tag)
    expect_agreement(parts, model)
  }
}

fn explore(parts: PartMap<Int>, model: Model, steps_left: Int) {
  expect_agreement(parts, model)
  if steps_left == 0 { return }
  for path in model.paths {
    for step in [
      Step.take,
      :refill,
      :lend(:shared),
      :lend(:exclusive),
      :return_newest,
      :return_oldest,
      :return_number(1),  // That's the declaration, so it's never a loan.
    ] {
      var next_parts = copy parts, next_model = copy model
      run(edit next_parts, edit next_model, step, path, steps_left)
      if next_model.holds != model.holds { explore(next_parts, next_model, steps_left - 1) }
    }
  }
}

test "it agrees with the model on every run of four steps, on a value of three levels" {
  set_time_limit(120s)
  (parts, model) = start([0, 0, 1, 1])
  expect model.leaves([]) == [["0", "1"], ["0", "0", "0"], ["0", "0", "1"]]
  explore(parts, model, 4)
}
