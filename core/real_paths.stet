// What a proof means by a real path, which is one that a running program could hold.
//
// A proof's own lists may be of any length, and its texts may be any bytes. But a claim about
// `every path: List<Text>` only covers the real ones. So a lemma that builds a path, or is given
// one, has to know that it's real before it can apply such a claim to it.

// The most items that Stet lets a list have, and so the most bytes in a text. It's no limit of this
// package's, and no code tests it.
pub const max_list_size = 1 << 48

pub spec fn is_real_path(path: [Text]) -> Bool {
  path.size <= max_list_size and has_real_names(path)
}

pub spec fn has_real_names(path: [Text]) -> Bool {
  every name in path { name.size <= max_list_size and is_utf8(name) }
}
