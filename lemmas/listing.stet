// Terms and lemmas for the claims in listing.stet.

part of movable_parts

// Whether these are the parts of the cursor's part.
spec fn Cursor.has_parts(self, parts: Parts) -> Bool {
  has_parts_at(@map.declared.shapes(), @path, parts)
    and if @map.paths_fit_in_lists() { @path.size <= max_list_size }
}

// Whether a trail, which has its innermost name first, leads down through declared parts.
spec fn is_trail_in(parts: Parts, trail: [Text]) -> Bool {
  name = trail.last() else return true
  parts.get(name) is some(part) and is_trail_in(part.parts.value, trail[..trail.size - 1])
}

// Whether each whole that a trail leads into is mixed.
spec fn PartMap.is_mixed_along(self, whole: [Text], trail: [Text]) -> Bool {
  name = trail.last() else return true
  @is_mixed(whole) and @is_mixed_along(whole + [name], trail[..trail.size - 1])
}

proof fn Cursor.leads_to_part(self, parts: Parts, name: Text) {
  require @has_parts(parts) and parts.has(name)
  claim has_parts_at(@map.declared.shapes(), @path + [name], parts[name].parts.value)
  claim if @map.paths_fit_in_lists() { @path.size < max_list_size }

  shape.leads_to_part(@map.declared.shapes(), @path, parts, name)
}

// Whether a whole's smallest parts can't all have any status but this one.
spec fn PartMap.is_only(self, whole: [Text], status: Status) -> Bool {
  every other: Status {
    if @is_all(whole, other) { other == status }
  }
}

proof fn PartMap.part_limits_whole(self, whole: [Text], part: [Text], status: Status) {
  require whole.is_prefix_of(part) and @is_declared(part)
  claim if @paths_fit_in_lists() and is_real_path(part) and @has_status(part, status) {
    @is_only(whole, status)
  }

  spec smallest = extended_to_solid(@declared.shapes(), part)
  prove @is_solid(smallest) and whole.is_prefix_of(smallest)
}

// Each of a whole's smallest parts is in one of its own parts.
proof fn Cursor.parts_have_the_smallest(self, parts: Parts) {
  require @has_parts(parts) and (@path.is_empty() or not parts.is_empty())
  claim every smallest: List<Text> {
    if @path.is_prefix_of(smallest) and @map.is_solid(smallest) {
      smallest.size > @path.size
        and parts.has(smallest[@path.size])
        and (@path + [smallest[@path.size]]).is_prefix_of(smallest)
    }
  } by {
    shape.leads_through_part(@map.declared.shapes(), @path, parts, smallest)
  }
}

// A whole has the status that all of its parts have.
proof fn Cursor.parts_decide(self, parts: Parts, status: Status) {
  require @has_parts(parts) and not parts.is_empty()
  claim if every name, _ in parts { @map.is_all(@path + [name], status) } {
    @map.is_all(@path, status)
  }

  @parts_have_the_smallest(parts)
}

// There's no need to look at the parts of a whole that's marked, or that no tree has a branch for.
proof fn Cursor.tells_status_where_it_ends(self) {
  spec missing = if @map.is_maybe_taken(@path) { Status.maybe_taken } else { Status.taken }

  claim if @map.taken_by(@path) is not none { @map.is_all(@path, missing) }
  claim if @map.is_lent(@path, :exclusive) { @map.is_all(@path, :lent(:exclusive)) }
  claim if @map.is_lent(@path, :shared) { @map.is_all(@path, :lent(:shared)) }
  claim if @taken is none and @exclusive is none and @shared is none {
    @map.is_all(@path, :present)
  }

  // In each tree, a mark covers all that's inside it, and a missing branch covers nothing.
  prove every smallest: List<Text> {
    if @path.is_prefix_of(smallest) {
      (if @map.taken_by(@path) is not none { @map.status_of_solid(smallest) == missing })
        and (if @map.is_lent(@path, :exclusive) {
          @map.status_of_solid(smallest) == :lent(:exclusive)
        })
        and (if @map.is_lent(@path, :shared) { @map.status_of_solid(smallest) == :lent(:shared) })
        and (if @taken is none and @exclusive is none and @shared is none {
          @map.status_of_solid(smallest) == :present
        })
    }
  } by {
    @map.taken.covers_inside(@path, smallest)
    @map.exclusive.covers_inside(@path, smallest)
    @map.shared.covers_inside(@path, smallest)
    @map.taken.covers_nothing_past_its_end(@path, smallest)
    @map.exclusive.covers_nothing_past_its_end(@path, smallest)
    @map.shared.covers_nothing_past_its_end(@path, smallest)
    @map.is_held_in_one_way(smallest)
  }
}

// A whole that nothing holds as one is mixed if one of its trees has no branch for some part.
proof fn Cursor.skipped_part_differs(self, parts: Parts) {
  require @has_parts(parts) and @path.size > 0 and @map.paths_fit_in_lists()
  require @map.status_of_solid(@path) is :present
  require skips_a_part(@taken, parts)
    or skips_a_part(@exclusive, parts)
    or skips_a_part(@shared, parts)
  claim @map.is_mixed(@path)

  if skips_a_part(@taken, parts) { @map.covers_just_some(@map.taken, @path, parts) }
  if skips_a_part(@exclusive, parts) { @map.covers_just_some(@map.exclusive, @path, parts) }
  if skips_a_part(@shared, parts) { @map.covers_just_some(@map.shared, @path, parts) }

  // So whether a tree covers a smallest part can be told from its status.
  prove every smallest: List<Text> {
    @map.is_lent(smallest, :exclusive) == (@map.status_of_solid(smallest) == :lent(:exclusive))
      and @map.is_lent(smallest, :shared) == (@map.status_of_solid(smallest) == :lent(:shared))
  } by {
    @map.is_held_in_one_way(smallest)
  }
}

// Such a tree covers some of the whole's smallest parts, and not others.
proof fn PartMap.covers_just_some<Tag: Owned + Copy, Mark: Owned + Copy>(
  self,
  tree: Marks<Mark>,
  whole: [Text],
  parts: Parts,
) {
  require @paths_fit_in_lists() and has_parts_at(@declared.shapes(), whole, parts)
  require whole.size > 0 and is_real_path(whole)
  require tree.fits_in(max_list_size) and tree.cover(whole) is none
  require tree.within(whole) is some(marks) and marks.parts.size < parts.size
  require every path: List<Text> {
    if tree.at(path).size > 0 { @is_declared(path) }
  }

  claim any smallest: List<Text> {
    whole.is_prefix_of(smallest) and @is_solid(smallest) and tree.cover(smallest) is not none
  } by {
    spec marked = tree.marked_path(whole)
    tree.has_marks_within(whole)
    tree.marked_path_fits(whole, max_list_size)
    if marked.is_prefix_of(whole) { tree.covers_inside(marked, whole) }

    // That mark is inside the whole, and covers any smallest part below it.
    spec held = extended_to_solid(@declared.shapes(), marked)
    tree.covers_inside(marked, held)
    @has_a_smallest_part(marked)
  }

  claim any smallest: List<Text> {
    whole.is_prefix_of(smallest) and @is_solid(smallest) and tree.cover(smallest) is none
  } by {
    if tree.within(whole) is some(marks) and every name, _ in parts { marks.parts.has(name) } {
      pigeonhole(parts.keys(), name => name, marks.parts.keys())
    }

    prove every name, _ in parts {
      tree.expands(whole, name) or any smallest: List<Text> {
        whole.is_prefix_of(smallest) and @is_solid(smallest) and tree.cover(smallest) is none
      }
    } by {
      shape.leads_to_part(@declared.shapes(), whole, parts, name)
      spec skipped = extended_to_solid(@declared.shapes(), whole + [name])
      @has_a_smallest_part(whole + [name])
      tree.covers_unexpanded_alike(whole, skipped)
    }
  }
}

// A declared part has a smallest part in it, whose path the claims about every path reach.
proof fn PartMap.has_a_smallest_part(self, whole: [Text]) {
  spec smallest = extended_to_solid(@declared.shapes(), whole)

  require @paths_fit_in_lists() and @is_declared(whole) and is_real_path(whole)

  claim is_real_path(smallest)
  claim whole.is_prefix_of(smallest) and @is_solid(smallest)
}

proof fn PartMap.is_held_in_one_way(self, path: List<Text>) {
  require is_real_path(path)
  claim not (@is_lent(path, :exclusive) and @is_lent(path, :shared))
  claim if @taken_by(path) is not none {
    not @is_lent(path, :exclusive) and not @is_lent(path, :shared)
  }

  spec shared = path[..@shared.cover_depth(path)]
  spec exclusive = path[..@exclusive.cover_depth(path)]
  prove shared.is_prefix_of(path) and exclusive.is_prefix_of(path) and overlap(exclusive, shared)
}

// A whole is unlent exactly when none of its smallest parts is lent.
proof fn PartMap.smallest_loans_decide(self, whole: [Text], mode: Mode) {
  require @paths_fit_in_lists() and @is_declared(whole) and is_real_path(whole)
  claim @is_unlent(whole, mode) == every smallest: List<Text> {
    if whole.is_prefix_of(smallest) and @is_solid(smallest) { not @is_lent(smallest, mode) }
  }

  spec loans = if mode is :shared { @shared } else { @exclusive }
  prove every smallest: List<Text> {
    if whole.is_prefix_of(smallest) and @is_lent(smallest, mode) { not @is_unlent(whole, mode) }
  } by {
    prove overlap(smallest[..loans.cover_depth(smallest)], whole)
  }

  prove every lent: List<Text> {
    if overlap(lent, whole) and @loans_on(lent, mode).size > 0 {
      any smallest: List<Text> {
        whole.is_prefix_of(smallest) and @is_solid(smallest) and @is_lent(smallest, mode)
      }
    }
  } by {
    spec smallest =
      extended_to_solid(@declared.shapes(), if lent.size < whole.size { whole } else { lent })
    loans.covers_inside(lent, smallest)
    prove whole.is_prefix_of(smallest) and @is_solid(smallest) and @is_lent(smallest, mode)
  }
}

proof fn PartMap.status_decides_use(self, whole: [Text]) {
  require @paths_fit_in_lists() and @is_declared(whole) and is_real_path(whole)
  claim @can_take(whole) == @is_all(whole, :present)
  claim if @is_all(whole, :lent(:shared)) { @can_share(whole) and not @can_take(whole) }
  claim if @is_all(whole, :taken)
      or @is_all(whole, :maybe_taken)
      or @is_all(whole, :lent(:exclusive)) {
    not @can_share(whole)
  }

  @smallest_loans_decide(whole, :shared)
  @smallest_loans_decide(whole, :exclusive)
  if @is_all(whole, :present) or @is_all(whole, :lent(:shared)) { @smallest_parts_decide(whole) }
  prove @is_solid(extended_to_solid(@declared.shapes(), whole))
}

// Entries that list each of a whole's parts list the whole.
proof fn Cursor.parts_list_whole(self, parts: Parts, entries: [Entry]) {
  require @has_parts(parts)
  claim if (@path.is_empty() or not parts.is_empty())
      and every name, _ in parts { @map.lists_all_of(@path + [name], entries) } {
    @map.lists_all_of(@path, entries)
  }

  if @path.is_empty() or not parts.is_empty() { @parts_have_the_smallest(parts) }
}

proof fn PartMap.found_take_is_in_force(self, path: [Text], hold: Take<Tag>) {
  require @taken.has_overlapping(path, hold)
  claim @is_partly_held_by(path, hold.operation.value) and @has_done(hold.operation.value)

  @taken.overlapping_has_a_path(path, hold, max_list_size)
  prove every held: List<Text> {
    if includes(@taken.at(held), hold) {
      @is_held_by(held, hold.operation.value) and @has_done(hold.operation.value)
    }
  } by {
    @taken.marks_are_covers(held)
  }
}

proof fn PartMap.found_loan_is_in_force(self, path: [Text], loan: Frozen<Operation<Tag>>) {
  require @exclusive.has_overlapping(path, loan) or @shared.has_overlapping(path, loan)
  claim @is_partly_held_by(path, loan.value) and @has_done(loan.value)

  if @exclusive.has_overlapping(path, loan) {
    @exclusive.overlapping_has_a_path(path, loan, max_list_size)
  } else {
    @shared.overlapping_has_a_path(path, loan, max_list_size)
  }
}

proof fn PartMap.hold_blocks_take(self, path: [Text], operation: Operation<Tag>) {
  require @is_partly_held_by(path, operation) and is_real_path(path)
  claim not @can_take(path)

  prove every held: List<Text> {
    if overlap(held, path) and @taken_by(held) is not none { not @can_take(path) }
  } by {
    spec marked = held[..@taken.cover_depth(held)]
    if marked.is_prefix_of(path) { @taken.covers_inside(marked, path) }
  }
}
