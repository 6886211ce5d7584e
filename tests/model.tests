// Compares the package with a model that never folds anything, and looks at every smallest part.

import movable_parts {
  Action, Entry, JoinFailure, Mistake, Mode, Operation, PartMap, Refusal, Shape, Status,
}
import ./helpers { outcome }

type Route = List<Text>

// A take or a loan, with the smallest parts that it still holds.
data Hold { operation: Operation<Int>, leaves: List<Route> }

type Model {
  // Every value and part, each one after its parent.
  paths: List<Route>,
  declarations: List<Operation<Int>> = [],
  holds: List<Hold> = [],
  // The smallest parts that are missing on just some branches.
  maybe_taken: List<Route> = [],
  last_number: Int,
  // Every point that's been saved, with none for one that's been discarded.
  points: List<Model?> = [],
}

fn is_within(inner: [Text], outer: [Text]) -> Bool {
  inner.size >= outer.size and inner[..outer.size] == outer
}

fn Model.children(self, path: [Text]) -> List<Route> {
  @paths.filter(other => other.size == path.size + 1 and is_within(other, path))
}

fn Model.leaves(self, path: [Text]) -> List<Route> {
  @paths.filter(other => is_within(other, path) and @children(other).is_empty())
}

fn Model.holding(self, path: [Text]) -> List<Operation<Int>> {
  @holds.filter(hold => hold.leaves.any(leaf => is_within(leaf, path))).map(hold => hold.operation)
}

fn Model.loans(self, path: [Text]) -> List<Operation<Int>> {
  @holding(path).filter(held => held.path == path and held.action is :lend(_))
}

// A take whose parts differ in status is treated like one that's partly refilled.
fn Model.holds_all_of(self, operation: Operation<Int>, path: [Text]) -> Bool {
  @leaves(path).all(leaf => @holding(leaf).has(operation)) and @status(path) is not :mixed
}

fn Model.blockers(self, action: Action, path: [Text]) -> List<Operation<Int>> {
  @holding(path).filter(earlier => match action {
    :lend(:shared) => earlier.action != :lend(:shared)
    :refill | :return_loan | :remove | :upgrade => earlier.action != :take
    else => true
  })
}

// The blockers that a refusal may name, by the order of causes in NOTES.md.
fn Model.causes(self, action: Action, path: [Text]) -> List<Operation<Int>> {
  blockers = @blockers(action, path)
  kinds = [Action.lend(:exclusive), :lend(:shared), :take]
  kind = kinds.first_where(wanted => blockers.any(held => held.action == wanted)) else return []
  rivals = blockers.filter(held => held.action == kind)
  above = rivals.filter(held => is_within(path, held.path) and @holds_all_of(held, path))
  if above.min_by(held => (held.path.size, held.number)) is some(outermost) { return [outermost] }

  // A join can leave two takes of one path, which rank by the different parts that they hold.
  if kind is :take { return rivals }
  rivals.filter(held => rivals.all(other => other.path != held.path or other.number >= held.number))
}

fn Model.declare(edit self, path: [Text], tag: Int) {
  @last_number += 1
  @declarations.push(Operation { number: @last_number, action: :declare, path, tag })
}

fn Model.hold(edit self, action: Action, path: [Text], tag: Int) {
  @last_number += 1
  operation = Operation { number: @last_number, action, path, tag }
  @holds.push(Hold { operation, leaves: @leaves(path) })
}

fn Model.refill(edit self, path: [Text]) {
  for edit hold in @holds { hold.leaves.retain(leaf => not is_within(leaf, path)) }
  @maybe_taken.retain(leaf => not is_within(leaf, path))
}

fn Model.point(self, number: Int) -> Model? { try @points.get(number - 1) }

// Every failure that a join may give. There are none if it has to succeed.
fn Model.join_failures(self, other: Model) -> List<JoinFailure<Int>> {
  unshared = (@declarations + other.declarations).filter(
    each => not (@declarations.has(each) and other.declarations.has(each))
  )
  if unshared.min_by(each => each.number) is some(oldest) { return [:one_branch_only(oldest)] }

  var failures = List<JoinFailure<Int>>()
  for leaf in @leaves([]) {
    for a in @holding(leaf) {
      for b in other.holding(leaf) {
        if a.number == b.number { continue }
        if a.action == b.action and a.action is :take | :lend(:shared) { continue }
        failures.push(if a.number < b.number { :clash(a, b) } else { :clash(b, a) })
      }
    }
  }

  failures
}

fn Model.joined(self, other: Model) -> Model {
  var holds = Map<Int, Hold>(), maybe_taken = List<Route>()
  for leaf in @leaves([]) {
    var holders = (@holding(leaf) + other.holding(leaf)).sorted_by(held => held.number)
    if holders.any(held => held.action is :take) {
      holders.truncate(1)
      if @status(leaf) != :taken or other.status(leaf) != :taken { maybe_taken.push(leaf) }
    }

    for operation in holders {
      edit hold = holds.get_or_insert(operation.number, Hold { operation, leaves: [] })
      hold.leaves.push_unique(leaf)
      if operation.action == :lend(:exclusive) { hold.operation = operation }
    }
  }

  Model { ..self, holds: holds.values().sorted_by(hold => hold.operation.number), maybe_taken }
}

fn Model.status(self, path: [Text]) -> Status {
  statuses = @leaves(path).map(leaf => match @holding(leaf).first()?.action {
    some(:lend(mode)) => Status.lent(mode)
    some(_) if @maybe_taken.has(leaf) => Status.maybe_taken
    some(_) => Status.taken
    none => Status.present
  })

  if statuses.all(status => status == statuses[0]) { statuses[0] } else { :mixed }
}

fn Model.entries(self, path: [Text]) -> List<Entry> {
  if path.is_empty() or @status(path) is :mixed {
    return @children(path).flat_map(child => @entries(child))
  }

  [Entry { path, status: @status(path) }]
}

fn Model.shape(self, path: [Text]) -> Shape fails movable_parts.RepeatedName {
  Shape.nested(@children(path).map(child => (child[path.size], @shape(child))))
}

// Each number picks the parent of a new part from those so far, or else makes it a value. Names
// only differ among siblings, so the same ones come up at every level.
fn start(parents: [u8]) -> (PartMap<Int>, Model) {
  var model = Model { paths: [["0"]], last_number: 0 }, parts = PartMap<Int>.new()
  for pick in parents {
    parent = copy model.paths.get(Int(pick) % (model.paths.size + 1)) else []
    model.paths.push(parent + [Text("{model.children(parent).size}")])
  }

  for value in model.children([]) {
    parts.declare(value[0], model.shape(value), 0)
    model.declare(value, 0)
  }

  (parts, model)
}

// `return_number` and `upgrade_number` may name any operation so far, or none of them.
type Step =
  | take
  | refill
  | lend(Mode)
  | return_newest
  | return_oldest
  | return_number(u8)
  | upgrade_newest
  | upgrade_oldest
  | upgrade_number(u8)

fn expect_right_refusal(refusal: Refusal<Int>, model: Model, action: Action, path: [Text]) {
  expect refusal.action == action and refusal.path == path
  expect model.causes(action, path).has(refusal.cause)
  expect is_within(path, refusal.held) or is_within(refusal.held, path)
  expect model.holds_all_of(refusal.cause, refusal.held)
  expect (refusal.held == refusal.cause.path)
    == model.holds_all_of(refusal.cause, refusal.cause.path)
  expect refusal.is_maybe_taken == (model.status(refusal.held) is :maybe_taken)
}

// Makes a call that has to be refused, because of one of the blockers, and change nothing.
fn expect_refusal(
  edit parts: PartMap<Int>,
  model: Model,
  action: Action,
  path: [Text],
  call: fn(edit PartMap<Int>) fails Refusal<Int> | Mistake,
) {
  before = copy parts
  call(edit parts) catch Refusal(refusal) {
    expect_right_refusal(refusal, model, action, path)
    if action is :take { expect before.why_not_take(path) == refusal }
    if action is :lend(mode) { expect before.why_not_lend(path, mode) == refusal }
    expect parts.entries() == before.entries() and parts.holds() == before.holds()
    return
  }

  panic("{action} of {path} wasn't refused")
}

fn run(edit parts: PartMap<Int>, edit model: Model, step: Step, path: [Text], tag: Int) {
  match step {
    :take => if model.blockers(:take, path).is_empty() {
      parts.take(path, tag)
      model.hold(:take, path, tag)
    } else {
      expect_refusal(edit parts, model, :take, path, (edit map) => map.take(path, tag))
    }
    :lend(mode) => if model.blockers(:lend(mode), path).is_empty() {
      model.hold(:lend(mode), path, tag)
      expect parts.lend(path, mode, tag) == model.last_number
    } else {
      expect_refusal(edit parts, model, :lend(mode), path, (edit map) => {
        map.lend(path, mode, tag)
      })
    }
    :refill => if not model.blockers(:refill, path).is_empty() {
      expect_refusal(edit parts, model, :refill, path, (edit map) => map.refill(path))
    } else if model.holding(path).is_empty() {
      expect parts.refill(path) fails Mistake.nothing_missing(path)
    } else {
      parts.refill(path)
      model.refill(path)
    }
    :return_newest | :return_oldest | :return_number(_) =>
      run_return(edit parts, edit model, path, model.pick_loan(step, path))
    :upgrade_newest | :upgrade_oldest | :upgrade_number(_) =>
      run_upgrade(edit parts, edit model, path, model.pick_loan(step, path))
  }
}

fn Model.pick_loan(self, step: Step, path: [Text]) -> Int? {
  match step {
    :return_oldest | :upgrade_oldest => @loans(path).first()?.number
    :return_number(pick) | :upgrade_number(pick) => Int(pick) % (@last_number + 2)
    else => none
  }
}

fn run_return(edit parts: PartMap<Int>, edit model: Model, path: [Text], number: Int?) {
  loans = model.loans(path)
  nearby = model.blockers(:return_loan, path)
  if loans.last_where(held => number is none or number == held.number) is some(loan) {
    expect parts.return_loan(path, number) == loan
    model.holds.retain(hold => hold.operation != loan)
  } else if nearby.is_empty() {
    expect parts.return_loan(path, number) fails Mistake.nothing_lent(path)
  } else if number is some(wanted) {
    if loans.is_empty() and nearby.first_where(held => held.number == wanted) is some(cause) {
      refusal = Refusal { action: :return_loan, path, cause, held: cause.path }
      expect parts.return_loan(path, wanted) fails Refusal(refusal)
    } else {
      expect parts.return_loan(path, wanted) fails Mistake.unknown_loan(path, wanted)
    }
  } else {
    expect_refusal(edit parts, model, :return_loan, path, (edit map) => {
      map.return_loan(path, number)
    })
  }
}

fn run_upgrade(edit parts: PartMap<Int>, edit model: Model, path: [Text], number: Int?) {
  loans = model.loans(path)
  loan = loans.last_where(held => number is none or number == held.number) else {
    expect outcome(() => parts.upgrade(path, number))
      == outcome(() => parts.return_loan(path, number)).replace("return", "upgrade")
    return
  }

  others = Model { ..model, holds: model.holds.filter(hold => hold.operation != loan) }
  if others.holding(path).is_empty() {
    parts.upgrade(path, number)
    for edit hold in model.holds {
      if hold.operation == loan { hold.operation.action = :lend(:exclusive) }
    }
  } else {
    expect_refusal(edit parts, others, :upgrade, path, (edit map) => map.upgrade(path, number))
  }
}

fn expect_agreement(parts: PartMap<Int>, model: Model) {
  expect parts.entries() == model.entries([]) and parts.holds() == model.holding([])
  for path in model.paths {
    expect parts.status(path) == model.status(path)
    expect parts.entries(path) == model.entries(path)
    expect parts.holds(path) == model.holding(path)
    expect (parts.why_not_take(path) is none) == (model.status(path) is :present)
    if parts.why_not_take(path) is some(refusal) {
      expect_right_refusal(refusal, model, :take, path)
    }

    for mode in Mode.all {
      expect (parts.why_not_lend(path, mode) is none)
        == model.blockers(:lend(mode), path).is_empty()
    }
  }
}

// With few parts, steps often meet.
type Parents = List<u8> where it.size <= 9

test "it agrees with the model, for any shapes" (parents: Parents, steps: List<(Step, u8)>) {
  var (parts, model) = start(parents)
  for tag, (step, pick) in steps {
    path = copy model.paths[Int(pick) % model.paths.size]
    run(edit parts, edit model, step, path, tag)
    expect_agreement(parts, model)
  }
}

fn explore(parts: PartMap<Int>, model: Model, steps_left: Int) {
  expect_agreement(parts, model)
  if steps_left == 0 { return }
  for path in model.paths {
    for step in [
      Step.take,
      :refill,
      :lend(:shared),
      :lend(:exclusive),
      :return_newest,
      :return_oldest,
      :return_number(1),  // That's the declaration, so it's never a loan.
      :upgrade_newest,
      :upgrade_oldest,
    ] {
      var next_parts = copy parts, next_model = copy model
      run(edit next_parts, edit next_model, step, path, steps_left)
      if next_model.holds != model.holds { explore(next_parts, next_model, steps_left - 1) }
    }
  }
}

test "it agrees with the model on every run of four steps, on a value of three levels" {
  set_time_limit(120s)
  (parts, model) = start([0, 0, 1, 1])
  expect model.leaves([]) == [["0", "1"], ["0", "0", "0"], ["0", "0", "1"]]
  explore(parts, model, 4)
}

// A number picks a path, or else a point, counting back from the next one to be saved.
type BranchStep =
  | change(Step, u8)
  | save
  | go_back(u8)
  | discard(u8)
  | join(u8)
  | redeclare(u8, Bool)

fn run_branch_step(edit parts: PartMap<Int>, edit model: Model, step: BranchStep, tag: Int) {
  match step {
    :change(change, pick) => run(edit parts, edit model, change, model.pick_path(pick), tag)
    :save => {
      model.points.push(Model { ..model, points: [] })
      expect parts.save() == model.points.size
    }
    :go_back(pick) => run_go_back(edit parts, edit model, model.pick_point(pick))
    :discard(pick) => run_discard(edit parts, edit model, model.pick_point(pick))
    :join(pick) => run_join(edit parts, edit model, model.pick_point(pick))
    :redeclare(pick, is_solid) =>
      run_redeclare(edit parts, edit model, model.pick_path(pick)[0], is_solid)
  }
}

fn Model.pick_path(self, pick: u8) -> Route { @paths[Int(pick) % @paths.size] }

fn Model.pick_point(self, pick: u8) -> Int { @points.size + 1 - Int(pick) % (@points.size + 1) }

fn run_go_back(edit parts: PartMap<Int>, edit model: Model, number: Int) {
  if model.point(number) is some(point) {
    parts.go_back(number)
    model = Model { ..point, last_number: model.last_number, points: model.points }
  } else {
    expect parts.go_back(number) fails Mistake.unknown_point(number)
  }
}

fn run_discard(edit parts: PartMap<Int>, edit model: Model, number: Int) {
  if model.point(number) is none {
    expect parts.discard(number) fails Mistake.unknown_point(number)
  } else {
    parts.discard(number)
    model.points[number - 1] = none
  }
}

fn run_join(edit parts: PartMap<Int>, edit model: Model, number: Int) {
  point = model.point(number) else {
    expect parts.join(number) fails Mistake.unknown_point(number)
    return
  }

  failures = model.join_failures(point)
  has_changed = parts.join(number) catch JoinFailure(failure) {
    expect failures.has(failure)
    return
  }

  expect failures.is_empty()
  has_more_loans = model.paths.any(
    path => point.loans(path).size < 2 and model.loans(path).size > point.loans(path).size
  )

  model = model.joined(point)
  has_new_status = model.leaves([]).any(leaf => model.status(leaf) != point.status(leaf))
  expect has_changed == (has_new_status or has_more_loans)
}

// Removes a value, and declares it again with the same shape or else a solid one.
fn run_redeclare(edit parts: PartMap<Int>, edit model: Model, name: Text, is_solid: Bool) {
  if not model.blockers(:remove, [name]).is_empty() {
    return expect_refusal(edit parts, model, :remove, [name], (edit map) => map.remove(name))
  }

  paths = model.paths.filter(path => path[0] == name and (path.size == 1 or not is_solid))
  parts.remove(name)
  model.refill([name])
  model.paths.retain(path => path[0] != name)
  model.declarations.retain(declaration => declaration.path != [name])
  expect_agreement(parts, model)

  model.paths += paths
  model.declare([name], 1)
  parts.declare(name, model.shape([name]), 1)
}

// The model allows several causes, but going back has to restore the very same ones.
fn refusals(parts: PartMap<Int>, model: Model) -> List<(Refusal<Int>?, Refusal<Int>?)> {
  model.paths.map(path => (parts.why_not_take(path), parts.why_not_lend(path, :shared)))
}

fn follow(parents: Parents, steps: [BranchStep]) {
  var (parts, model) = start(parents)
  var saved = List<PartMap<Int>>()
  for tag, step in steps {
    if step is :save { saved.push(parts) }
    run_branch_step(edit parts, edit model, step, tag)
    expect_agreement(parts, model)
    if step is :go_back(pick) and model.point(model.pick_point(pick)) is not none {
      expect refusals(parts, model) == refusals(saved[model.pick_point(pick) - 1], model)
    }
  }
}

test "it agrees with the model, whatever is saved, joined or removed" (
  parents: Parents,
  steps: List<BranchStep>,
) {
  follow(parents, steps)
}

type Changes = List<(Step, u8)> where it.size <= 4
type Choices = List<(Changes, Changes)> where it.size <= 8

test "it agrees with the model through one if and else after another" (
  parents: Parents,
  choices: Choices,
) {
  var steps = List<BranchStep>()
  for (first, second) in choices {
    steps.push(:save)
    for (change, pick) in first { steps.push(:change(change, pick)) }
    steps.extend([:save, :go_back(2)])
    for (change, pick) in second { steps.push(:change(change, pick)) }
    steps.push(:join(1))
  }

  follow(parents, steps)
}

// Saves a point for every state that a few of these steps lead to.
fn save_each_state(edit parts: PartMap<Int>, edit model: Model, steps: [Step], steps_left: Int) {
  run_branch_step(edit parts, edit model, :save, 0)
  if steps_left == 0 { return }
  here = model.points.size
  for path in copy model.paths {
    for step in steps {
      run_go_back(edit parts, edit model, here)
      before = copy model.holds
      run(edit parts, edit model, step, path, steps_left)
      if model.holds != before {
        save_each_state(edit parts, edit model, steps, steps_left - 1)
      }
    }
  }
}

fn join_each_pair(edit parts: PartMap<Int>, edit model: Model) {
  for ours in 1..=model.points.size {
    for theirs in 1..=model.points.size {
      run_go_back(edit parts, edit model, ours)

      // Nothing is missing at point 1, so joining that too leaves every missing part maybe taken.
      for number in [theirs, 1] {
        run_join(edit parts, edit model, number)
        expect_agreement(parts, model)
      }
    }
  }
}

test "it agrees with the model on every join of two branches of two steps" {
  set_time_limit(120s)

  // The second has wholes of one part.
  var (parts, model) = start(each([0, 0, 1, 1], [0, 1, 2, 2]))
  save_each_state(edit parts, edit model, [:take, :refill, :lend(:shared), :lend(:exclusive)], 2)
  join_each_pair(edit parts, edit model)
}

test "it agrees with the model on every join of two branches that may upgrade an earlier loan" {
  set_time_limit(120s)
  var (parts, model) = start([0, 0, 1, 1])
  run(edit parts, edit model, :lend(:shared), ["0", "0"], 0)
  steps = [Step.take, :lend(:shared), :return_oldest, :upgrade_newest]
  save_each_state(edit parts, edit model, steps, 2)
  join_each_pair(edit parts, edit model)
}

test "it agrees with the model when the newer of two takes of one whole is blamed" {
  follow(
    [0, 0, 0],
    [
      :save,
      :change(:take, 0),
      :change(:refill, 26),
      :save,
      :go_back(2),
      :change(:take, 0),
      :join(1),
      :save,
      :change(:refill, 221),
      :save,
      :go_back(2),
      :join(1),
    ],
  )
}
