// Merges the takes and the loans of two branches. It only visits what one of them has expanded.

part of movable_parts

// Returns the takes, the exclusive loans and the shared loans that a join leaves.
fn PartMap.merge_holds(self, other: PartMap<Tag>) -> (Takes<Tag>, Loans<Tag>, Loans<Tag>) {
  proved require @can_join(other)
    and @has_same_values_in_any_order(other)
    and other.past.is_prefix_of(@past)

  proof {
    @takes_can_be_merged(self)
    @takes_can_be_merged(other)
  }

  taken = merge_takes(@taken, other.taken, @declared.shapes(), 0, proof_only([]), @past)
  exclusive = merge_loans(@exclusive, other.exclusive)
  var shared = merge_loans(@shared, other.shared)
  spec ever_shared = shared

  // A loan that's been upgraded on just one branch is now in both trees, and stays exclusive.
  shared.subtract(exclusive)
  proof {
    @shapes_decide_paths(other)
    @merged_loans_are_loans(other, exclusive, :exclusive)
    @merged_loans_are_loans(other, ever_shared, :shared)
    @upgrades_are_merged(other, exclusive, ever_shared, shared)
    @merged_holds_are_apart(other, taken, exclusive, ever_shared, shared)
    prove every path: List<Text> { is_sound_at(taken, @declared.shapes(), [], @past, path) } by {
      takes_by_path(taken, @declared.shapes(), [], @past, path)
    }
  }

  (taken, exclusive, shared)
}

// What holds a smallest part after a join, given what held it on each branch.
fn merge_take<Tag: Owned + Copy>(ours: Take<Tag>?, theirs: Take<Tag>?) -> Take<Tag>? {
  if ours is some(a) and theirs is some(b) {
    older = if a.operation.number <= b.operation.number { a.operation } else { b.operation }
    return Take { operation: older, is_maybe: a.is_maybe or b.is_maybe }
  }

  only = try (ours else theirs)
  Take { operation: only.operation, is_maybe: true }
}

// Merges two branches' takes of one whole, which has the `declared` parts and a path of `depth`
// names. Only proofs use that `path`, and the map's `past`.
fn merge_takes<Tag: Owned + Copy>(
  ours: Takes<Tag>,
  theirs: Takes<Tag>,
  declared: Parts,
  depth: Size,
  path: ProofOnly<List<Text>>,
  past: ProofOnly<List<Operation<Tag>>>,
) -> Takes<Tag> {
  proved require are_sound(ours, declared, path, past) and are_sound(theirs, declared, path, past)
  proved require depth == path.size
  claim are_sound(result, declared, path, past) and is_merge(result, ours, theirs, declared)

  var names = Set<Text>(), parts = Map<Text, Takes<Tag>>()
  ours.add_expanded_names(edit names)
  theirs.add_expanded_names(edit names)
  intact = Takes<Tag>.new()
  for name in names {
    invariant every done: Text { parts.has(done) == (names.has(done) and not _rest.has(done)) }
    invariant every done, part in parts {
      declared.get(done) is some(shape)
        and not part.is_empty()
        and are_sound(part, shape.parts.value, path + [done], past)
        and is_merge(
          part,
          ours.within([done]) else intact,
          theirs.within([done]) else intact,
          shape.parts.value,
        )
    }

    parts[name] = merge_takes(
      ours.enter(name) else intact,
      theirs.enter(name) else intact,
      parts_of_held(declared, name),
      depth + 1,
      proof_only(path + [name]),
      past,
    )
  }

  assemble(parts, merge_take(ours.here.first(), theirs.here.first()), declared, depth, path, past)
}

// Builds a whole's tree from those of some of its parts, and the take that holds all the others.
// A take that holds all of the whole alike gets one mark, as if it had never been split.
fn assemble<Tag: Owned + Copy>(
  take parts: Map<Text, Takes<Tag>>,
  others: Take<Tag>?,
  declared: Parts,
  depth: Size,
  path: ProofOnly<List<Text>>,
  past: ProofOnly<List<Operation<Tag>>>,
) -> Takes<Tag> {
  proved require depth == path.size and depth <= max_list_size
  proved require if others is some(hold) { is_take_of(hold.operation.value, path, past) }
  proved require every name, part in parts {
    declared.get(name) is some(shape)
      and not part.is_empty()
      and are_sound(part, shape.parts.value, path + [name], past)
  }

  claim are_sound(result, declared, path, past)
  claim result.is_empty() == ((old parts).is_empty() and others is none)
  claim if declared.is_empty() { identical(result.here.first(), others) }
  claim every inner: List<Text> {
    if inner.size > 0 and leads_somewhere(declared, inner) {
      if (old parts).get(inner[0]) is some(part) {
        result.is_clear(inner) == part.is_clear(inner[1..])
          and identical(result.cover(inner), part.cover(inner[1..]))
      } else {
        result.is_clear(inner) == (others is none) and identical(result.cover(inner), others)
      }
    }
  }

  if others is some(hold) {
    if parts.all((_, part) => is_marked_by(part, hold)) { return Marks.of([hold], Map()) }
    for name, _ in declared {
      invariant every done: Text {
        if (old parts).has(done) or not declared.has(done) or _rest.has(done) {
          identical(parts.get(done), (old parts).get(done))
        } else {
          parts.get(done) is some(part) and identical(part.here, [hold]) and part.parts.is_empty()
        }
      }

      if not parts.has(name) { parts[name] = Marks.of([hold], Map()) }
    }
  }

  if not parts.is_empty() and parts.value_at(0).here.first() is some(hold) {
    is_alike = declared.all((name, _) => parts.get(name) is some(part) and is_marked_by(part, hold))

    // A take of an only part mustn't move up to the whole around it.
    if is_alike and hold.operation.path.size <= depth { return Marks.of([hold], Map()) }
  }

  Marks.of([], parts)
}

fn is_marked_by<Tag: Owned + Copy>(takes: Takes<Tag>, hold: Take<Tag>) -> Bool {
  takes.here.first() is some(mark)
    and mark.operation.number == hold.operation.number
    and mark.is_maybe == hold.is_maybe
}

// Returns each loan that's out on either branch, once.
fn merge_loans<Tag: Owned + Copy>(ours: Loans<Tag>, theirs: Loans<Tag>) -> Loans<Tag> {
  claim every path: List<Text> { is_union(result.at(path), ours.at(path), theirs.at(path)) }
  claim ours.is_empty() or not result.is_empty()
  claim every limit: Size {
    if ours.fits_in(limit) and theirs.fits_in(limit) { result.fits_in(limit) }
  }

  var parts = Map<Text, Loans<Tag>>()
  for name, part in ours.parts {
    invariant every done: Text {
      parts.has(done) == (ours.parts.has(done) and not _rest.has(done))
    }

    invariant every done, merged in parts { is_merged_part(merged, ours, theirs, done) }

    parts[name] = if theirs.parts.get(name) is some(other) {
      merge_loans(part, other)
    } else {
      copy part
    }
  }

  for name, part in theirs.parts {
    invariant every done: Text {
      parts.has(done) == (ours.parts.has(done) or (theirs.parts.has(done) and not _rest.has(done)))
    }

    invariant every done, merged in parts { is_merged_part(merged, ours, theirs, done) }

    if not ours.parts.has(name) { parts[name] = copy part }
  }

  Marks.of(oldest_first(copy ours.here + theirs.here), parts)
}
