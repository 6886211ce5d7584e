// Terms and lemmas for the claims in merging.stet.

part of movable_parts

// Whether a tree only marks the declared parts of the whole at `path`, each with a take of that
// part or an ancestor.
spec fn are_takes<Tag: Owned + Copy>(
  takes: Takes<Tag>,
  declared: Parts,
  path: [Text],
  past: [Operation<Tag>],
) -> Bool {
  (if takes.here.first() is some(hold) { is_take_of(hold.operation.value, path, past) })
    and (takes.here.size > 0 or every name, part in takes.parts {
      declared.get(name) is some(shape) and are_takes(part, shape.parts.value, path + [name], past)
    })
}

// Whether a tree of takes has all that a map claims of its own.
spec fn are_sound<Tag: Owned + Copy>(
  takes: Takes<Tag>,
  declared: Parts,
  path: [Text],
  past: [Operation<Tag>],
) -> Bool {
  path.size <= 1 << 48
    and takes.fits_in((1 << 48) - path.size)
    and takes.never_nests()
    and are_takes(takes, declared, path, past)
}

spec fn is_merge<Tag: Owned + Copy>(
  merged: Takes<Tag>,
  ours: Takes<Tag>,
  theirs: Takes<Tag>,
  declared: Parts,
) -> Bool {
  (every inner: List<Text> {
    if leads_somewhere(declared, inner) {
      merged.is_clear(inner) == (ours.is_clear(inner) and theirs.is_clear(inner))
    }
  })
    and every inner: List<Text> {
      if leads_to_solid(declared, inner) {
        identical(merged.cover(inner), merge_take(ours.cover(inner), theirs.cover(inner)))
      }
    }
}

spec fn is_union<Tag: Owned + Copy>(
  merged: [Frozen<Operation<Tag>>],
  ours: [Frozen<Operation<Tag>>],
  theirs: [Frozen<Operation<Tag>>],
) -> Bool {
  (if is_oldest_first(ours) and is_oldest_first(theirs) { is_oldest_first(merged) })
    and (every loan in merged { includes(ours, loan) or includes(theirs, loan) })
    and (every loan in ours {
      any kept in merged { kept.number == loan.number }
    })
    and (every loan in theirs {
      any kept in merged { kept.number == loan.number }
    })
}

spec fn is_merged_part<Tag: Owned + Copy>(
  merged: Loans<Tag>,
  ours: Loans<Tag>,
  theirs: Loans<Tag>,
  name: Text,
) -> Bool {
  not merged.is_empty()
    and (every path: List<Text> {
      is_union(
        merged.at(path),
        ours.parts.get(name)?.at(path) else [],
        theirs.parts.get(name)?.at(path) else [],
      )
    })
    and every limit: Size {
      if ours.fits_in(limit) and theirs.fits_in(limit) { limit > 0 and merged.fits_in(limit - 1) }
    }
}

// What a map claims of every path can be said one level at a time.
proof fn takes_by_level<Tag: Owned + Copy>(
  takes: Takes<Tag>,
  declared: Parts,
  path: [Text],
  past: [Operation<Tag>],
  depth: Int,
) {
  require takes.fits_in(depth) and 0 <= depth <= 1 << 48
  require every inner: List<Text> {
    if inner.size <= depth { is_sound_at(takes, declared, path, past, inner) }
  }

  claim are_takes(takes, declared, path, past)

  if takes.here.is_empty() {
    prove every name, part in takes.parts {
      declared.get(name) is some(shape) and are_takes(part, shape.parts.value, path + [name], past)
    } by {
      part.marked_path_fits([], depth - 1)
      prove is_sound_at(takes, declared, path, past, [name] + part.marked_path([]))
      prove every inner: List<Text> {
        if inner.size < depth {
          is_sound_at(part, declared[name].parts.value, path + [name], past, inner)
        }
      } by {
        prove is_sound_at(takes, declared, path, past, [name] + inner)
      }

      takes_by_level(part, declared[name].parts.value, path + [name], past, depth - 1)
    }
  }
}

proof fn takes_by_path<Tag: Owned + Copy>(
  takes: Takes<Tag>,
  declared: Parts,
  path: [Text],
  past: [Operation<Tag>],
  inner: [Text],
) {
  require are_sound(takes, declared, path, past)
  claim is_sound_at(takes, declared, path, past, inner)

  if inner.size > 0 and takes.parts.get(inner[0]) is some(part) {
    takes_by_path(part, declared[inner[0]].parts.value, path + [inner[0]], past, inner[1..])
  }
}

spec fn is_sound_at<Tag: Owned + Copy>(
  takes: Takes<Tag>,
  declared: Parts,
  path: [Text],
  past: [Operation<Tag>],
  inner: [Text],
) -> Bool {
  (if takes.at(inner).size > 0 { leads_somewhere(declared, inner) })
    and if takes.cover(inner) is some(hold) { is_take_of(hold.operation.value, path + inner, past) }
}
