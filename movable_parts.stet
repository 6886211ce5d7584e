// Tracks which parts of a structured value are present, taken or lent out, and explains why a part
// can't be used.
//
// A path is a list of names: that of a declared value, and then one for each level of its parts.

pub module

part joining, listing, loans, merging, points, refusal, terms
part lemmas/joining, lemmas/listing, lemmas/merging, lemmas/movable_parts

import ./marks { Marks, includes, overlap, parts_of_held }
import ./core/declared { Declared }
import ./core/real_paths { has_real_names, is_real_path, max_list_size }
import ./core/shape {
  Parts, extended_to_solid, forks_in_order, has_parts_at, is_before, leads_earlier, leads_somewhere,
  leads_to_solid, name_text, parts_at,
}

pub type Shape = shape.Shape
pub type RepeatedName = shape.RepeatedName

// Why a part is missing. One take can come to mark many parts, which share its record.
type Take<Tag: Owned + Copy> { operation: Frozen<Operation<Tag>>, is_maybe: Bool }

type Takes<Tag: Owned + Copy> = Marks<Take<Tag>>
type Loans<Tag: Owned + Copy> = Marks<Frozen<Operation<Tag>>>

// A Tag is what the caller wants to be told about an operation when it causes a refusal.
pub type PartMap<Tag: Owned + Copy> {
  declared: Declared<Operation<Tag>>,
  // Each kind of hold has its own tree, so that a search for one kind never has to pass the others.
  taken: Takes<Tag>,
  exclusive: Loans<Tag>,
  shared: Loans<Tag>,
  last_number: Int,
  // A point is the map as it was, without any points of its own.
  points: Map<Int, PartMap<Tag>>,
  last_point: Int,
  // Every declaration, take and loan that has succeeded. Only proofs have this, so it never grows
  // in a running program.
  past: ProofOnly<List<Operation<Tag>>>,
  // The shape that each of those declarations gave, by its number.
  past_shapes: ProofOnly<SpecMap<Int, Shape>>,
}
  // Operations are numbered from 1, in order, so no two ever have the same number.
  claim @past.size == @last_number
  claim every index, operation in @past { operation.number == index + 1 }
  claim every pub method { (old @past).is_prefix_of(@past) }
  // An exclusive loan never overlaps another loan.
  claim every lent: List<Text>, other: List<Text> {
    if @exclusive.at(lent).size > 0 and overlap(lent, other) {
      @shared.at(other).is_empty()
        and @exclusive.at(other).size == if other == lent { 1 } else { 0 }
    }
  }
  // Nothing is both lent and missing.
  claim every lent: List<Text>, inner: List<Text> {
    if lent.is_prefix_of(inner) and @taken.cover(inner) is not none {
      @shared.at(lent).is_empty() and @exclusive.at(lent).is_empty()
    }
  }
  // Only declared parts are ever held.
  claim every path: List<Text> {
    if @taken.at(path).size + @exclusive.at(path).size + @shared.at(path).size > 0 {
      path.size > 0 and leads_somewhere(@declared.shapes(), path)
    }
  }
  // No part is missing because of two takes.
  claim @taken.never_nests()
  // Each hold is on a real path, so the claims here about every path reach them all.
  claim @taken.fits_in(max_list_size)
    and @exclusive.fits_in(max_list_size)
    and @shared.fits_in(max_list_size)
  claim every name: Text {
    @declared.shapes().has(name) == @declared.records().has(name)
  }
  // Each record is of an earlier operation, of the right kind, on that part or else an ancestor.
  claim every name, declaration in @declared.records() {
    declaration.action is :declare and declaration.path == [name] and is_in(@past, declaration)
  }
  claim every path: List<Text> {
    if @taken.cover(path) is some(hold) { is_take_of(hold.operation.value, path, @past) }
  }
  claim every path: List<Text> {
    are_loans(@exclusive.at(path), path, :exclusive, @past)
      and are_loans(@shared.at(path), path, :shared, @past)
  }
  // A declaration has the same shape at every point that has it.
  claim has_past_shapes(@declared, @past_shapes)
  claim every _, point in @points { has_past_shapes(point.declared, @past_shapes) }
  // A point is from this map's own past, and stays as it was until it's discarded.
  claim every number, point in @points {
    1 <= number <= @last_point and point.past.is_prefix_of(@past)
  }
  claim @last_point >= 0
  claim every pub method except [save, discard] {
    identical(@points, old @points) and @last_point == old @last_point
  }

pub fn PartMap.new() -> PartMap<Tag> {
  claim every path: List<Text> { not result.is_declared(path) }
  claim result.history().is_empty() and result.saves() == 0

  PartMap {
    declared: Declared.new(),
    taken: Marks.new(),
    exclusive: Marks.new(),
    shared: Marks.new(),
    last_number: 0,
    points: Map(),
    last_point: 0,
    past: proof_only([]),
    past_shapes: proof_only(SpecMap<Int, Shape>()),
  }
}

// Adds a value, with all of its parts present. It's refused if the name is in use.
pub fn PartMap.declare(edit self, name: Text, shape: Shape, take tag: Tag) fails Refusal<Tag> {
  claim fails == (old self).is_declared([name])
  claim if fails { identical(self, old self) }
  claim if fails Refusal(refusal) { @explains(refusal, :declare, [name]) }
  claim if succeeds { @has_recorded(old self, :declare, [name], old tag) }
  claim if succeeds {
    identical(@declared.shapes().get(name), some(shape)) and @can_take([name])
  }

  claim if succeeds {
    @declared.shapes().keys() == (old self).declared.shapes().keys() + [name]
  }

  claim every other: Text {
    other == name
      or identical(@declared.shapes().get(other), (old self).declared.shapes().get(other))
  }

  claim identical(@taken, old @taken) and @has_same_loans(old self)

  if @declared.records().get(name) is some(earlier) {
    fail Refusal { action: :declare, path: [name], cause: earlier, held: [name] }
  }

  prove every inner: List<Text> {
    if inner.first() == name { @taken.cover(inner) is none }
  } by {
    prove @taken.at(inner[..@taken.cover_depth(inner)]).is_empty()
  }

  declaration = @next_operation(:declare, [name], tag)
  @past_shapes = proof_only(@past_shapes.with_entry(@last_number, shape))
  @declared.add(name, shape, declaration)
}

// Ends a value, whether its parts are present or missing, and frees its name. It's refused if any
// of the value is lent.
pub fn PartMap.remove(edit self, name: Text) fails Refusal<Tag> | Mistake {
  spec is_unlent =
    (old self).is_unlent([name], :shared) and (old self).is_unlent([name], :exclusive)

  claim succeeds == ((old self).is_declared([name]) and is_unlent)
  claim (fails Mistake) == not (old self).is_declared([name])
  claim if fails Mistake(mistake) { mistake == :unknown_path([name]) }
  claim if fails Refusal(refusal) { @explains(refusal, :remove, [name]) }
  claim if fails { identical(self, old self) }
  claim @has_same_loans(old self) and identical(@history(), (old self).history())
  claim if succeeds { not @is_declared([name]) }
  claim if succeeds {
    identical(
      @declared.shapes().entry_list(),
      (old self).declared.shapes().entry_list().filter(value => value.key != name),
    )
  }

  claim every other: Text {
    other == name
      or identical(@declared.shapes().get(other), (old self).declared.shapes().get(other))
  }

  claim every other: Text {
    other == name
      or identical(@declared.records().get(other), (old self).declared.records().get(other))
  }

  claim every other: List<Text> {
    if @is_declared(other) { identical(@taken_by(other), (old self).taken_by(other)) }
  }

  @check(:remove, [name])
  @taken.clear([name], @declared.shapes())
  @declared.remove(name)
}

// Takes a part, and all that's in it. It's refused if any of that is missing or lent.
pub fn PartMap.take(edit self, path: [Text], take tag: Tag) fails Refusal<Tag> | Mistake {
  claim succeeds == (old self).can_take(path)
  claim (fails Mistake) == not @is_declared(path)
  claim if fails Mistake(mistake) { mistake == :unknown_path(path) }
  claim if fails Refusal(refusal) { @explains(refusal, :take, path) }
  claim if fails Refusal(refusal) and @why_not_take(path) returns why {
    identical(why, some(refusal))
  }

  claim if fails { identical(self, old self) }
  claim @has_same_values(old self) and @has_same_loans(old self)
  claim if succeeds { @has_recorded(old self, :take, path, old tag) }
  claim if succeeds {
    every other: List<Text> {
      if path.is_prefix_of(other) {
        @taken_by(other) is some(hold)
          and @is_newest(hold.value, path, old tag)
          and not @is_maybe_taken(other)
      } else {
        identical(@taken_by(other), (old self).taken_by(other))
      }
    }
  }

  @check(:take, path)
  operation = @next_operation(:take, path, tag)
  @taken.add(path, Take { operation: Frozen.of(operation), is_maybe: false })
}

// Makes a part present again, with all that's in it. If it was taken as part of a larger whole, the
// rest of that stays missing. It's refused if any of the part is lent.
pub fn PartMap.refill(edit self, path: [Text]) fails Refusal<Tag> | Mistake {
  spec is_unlent = (old self).is_unlent(path, :shared) and (old self).is_unlent(path, :exclusive)

  claim succeeds == (@is_declared(path) and is_unlent and not (old self).is_complete(path))
  claim (fails Refusal) == (@is_declared(path) and not is_unlent)
  claim if fails Mistake(mistake) {
    mistake
      == if @is_declared(path) { Mistake.nothing_missing(path) } else { Mistake.unknown_path(path) }
  }

  claim if fails Refusal(refusal) { @explains(refusal, :refill, path) }
  claim if fails { identical(self, old self) }
  claim @has_same_values(old self) and @has_same_loans(old self)
  claim identical(@history(), (old self).history())
  claim if succeeds {
    every other: List<Text> {
      if overlap(path, other) {
        @taken_by(other) is none
      } else if @is_declared(other) {
        identical(@taken_by(other), (old self).taken_by(other))
      }
    }
  }

  @check(:refill, path)
  if @taken.find_overlap(path) is none { fail Mistake.nothing_missing(path) }
  @taken.clear(path, @declared.shapes())
}

// Returns the refusal that `take` would fail with, or none if it would succeed.
pub fn PartMap.why_not_take(self, path: [Text]) -> Refusal<Tag>? fails Mistake {
  claim (succeeds and result is none) == @can_take(path)
  claim succeeds == @is_declared(path)
  claim if fails Mistake(mistake) { mistake == :unknown_path(path) }
  claim if succeeds and result is some(refusal) { @explains(refusal, :take, path) }

  @refusal(:take, path)
}

// Returns the refusal that `lend` would fail with, or none if it would succeed.
pub fn PartMap.why_not_lend(self, path: [Text], mode: Mode) -> Refusal<Tag>? fails Mistake {
  claim (succeeds and result is none) == @can_lend(path, mode)
  claim succeeds == @is_declared(path)
  claim if fails Mistake(mistake) { mistake == :unknown_path(path) }
  claim if succeeds and result is some(refusal) { @explains(refusal, :lend(mode), path) }

  @refusal(:lend(mode), path)
}

// Says whether a path names a declared value or one of its parts.
pub fn PartMap.has(self, path: [Text]) -> Bool {
  claim result == @is_declared(path)

  not path.is_empty() and parts_at(@declared.shapes(), path) is not none
}

fn PartMap.check(self, action: Action, path: [Text]) fails Refusal<Tag> | Mistake {
  if @refusal(action, path) is some(refusal) { fail refusal }
}

// An exclusive loan is in the way of everything, a shared one of everything but another, and a take
// of everything but a refill, a return, a removal or an upgrade.
fn PartMap.refusal(self, action: Action, path: [Text]) -> Refusal<Tag>? fails Mistake {
  claim succeeds == @is_declared(path)
  claim if fails Mistake(mistake) { mistake == :unknown_path(path) }
  claim if succeeds and result is some(refusal) { @explains(refusal, action, path) }
  claim if succeeds {
    (result is none)
      == (@is_unlent(path, :exclusive)
        and (action == :lend(:shared) or @is_unlent(path, :shared))
        and (action is :refill | :return_loan | :remove | :upgrade or @is_complete(path)))
  }

  claim if succeeds and result is none and action is :take { @taken.is_clear(path) }

  if not @has(path) { fail Mistake.unknown_path(path) }
  if refusal_by_loan(@exclusive, action, path) is some(refusal) { return refusal }
  if action != :lend(:shared) and refusal_by_loan(@shared, action, path) is some(refusal) {
    return refusal
  }

  if action is :refill | :return_loan | :remove | :upgrade { return none }
  held = try @taken.find_overlap(path)
  hold = @taken.on(held)[0]
  Refusal { action, path, cause: hold.operation.value, held, is_maybe_taken: hold.is_maybe }
}

fn refusal_by_loan<Tag: Owned + Copy>(
  loans: Loans<Tag>,
  action: Action,
  path: [Text],
) -> Refusal<Tag>? {
  held = try loans.find_overlap(path)
  Refusal { action, path, cause: loans.on(held)[0].value, held }
}

fn PartMap.next_operation(
  edit self,
  action: Action,
  path: [Text],
  take tag: Tag,
) -> Operation<Tag> {
  @last_number += 1
  operation = Operation { number: @last_number, action, path, tag }
  @past = proof_only(@past + [operation])
  operation
}

// Puts operations in order, with each one just once.
fn oldest_first<Tag: Owned + Copy>(
  take holds: List<Frozen<Operation<Tag>>>,
) -> List<Frozen<Operation<Tag>>> {
  claim result.strictly_sorted((a, b) => a.number < b.number)
  claim every hold in result { includes(old holds, hold) }
  claim every hold in old holds {
    any kept in result { kept.number == hold.number }
  }

  holds.sort_by_int(hold => hold.number)
  proof dedup_keeps_each_number(holds)
  holds.dedup_by(hold => hold.number)
  holds
}
