// The named parts of a value, and the parts of those.

// A shape never changes, so its copies share their memory. A shape that's made of a few others,
// each used many times, is as small as its description, however many parts it has in all.
pub type Shape { pub readonly parts: Frozen<Parts> }

pub type Parts = Map<Text, Shape>

// Two parts of one shape were given the same name, so a path couldn't tell them apart.
pub data RepeatedName { name: Text }

RepeatedName is Shown {
  fn text(self) -> Text { "two parts are named {name_text(@name)}" }
}

// A name as messages show it, which is in quotes if it could be misread in a path.
pub fn name_text(name: Str) -> Text {
  if not name.is_empty() and not name.has('.') and not name.has('"') { return name }
  "\"{name.replace("\\", "\\\\").replace("\"", "\\\"")}\""
}

// The shape of something that has no parts.
pub fn Shape.solid() -> Shape {
  claim result.parts.is_empty()

  Shape { parts: Frozen.of(Map()) }
}

// The shape of something whose parts are all solid.
pub fn Shape.of(names: [Text]) -> Shape fails RepeatedName {
  claim fails == any index in 0..names.size { names[..index].has(names[index]) }
  claim if fails RepeatedName(repeated) { is_repeated(names, repeated.name) }
  claim if succeeds {
    result.parts.keys() == names and every _, part in result.parts.value { part.parts.is_empty() }
  }

  solid = Shape.solid()
  Shape.nested(names.map(name => (name, solid)))
}

// The shape of something whose parts have shapes of their own.
pub fn Shape.nested(parts: [(Text, Shape)]) -> Shape fails RepeatedName {
  spec names = parts.map(part => part.0)

  claim fails == any index in 0..names.size { names[..index].has(names[index]) }
  claim if fails RepeatedName(repeated) { is_repeated(names, repeated.name) }
  claim if succeeds {
    result.parts.keys() == names
      and every part in parts { identical(result.parts.get(part.0), some(part.1)) }
  }

  var by_name = Map<Text, Shape>()
  for done, (name, shape) in parts {
    invariant by_name.keys() == names[..done]
    invariant every part in parts[..done] { identical(by_name.get(part.0), some(part.1)) }

    if by_name.put(name, shape) is not none { fail RepeatedName { name } }
  }

  Shape { parts: Frozen.of(by_name) }
}

// Follows a path down from some parts, and returns the parts of what it names. Returns none if it
// names nothing.
pub fn parts_at(parts: Parts, path: [Text]) -> read Parts? {
  from parts

  claim terminates
  claim (result is not none) == leads_somewhere(parts, path)
  claim if result is some(found) { has_parts_at(parts, path, found) }

  if path.is_empty() { return parts }
  parts_at((try parts.get(path[0])).parts.value, path[1..])
}

spec fn is_repeated(names: [Text], name: Text) -> Bool {
  any index in 0..names.size { names[index] == name and names[..index].has(name) }
}

// Whether each name in a path is a part of what comes before it.
pub spec fn leads_somewhere(parts: Parts, path: [Text]) -> Bool {
  if path.is_empty() { return true }
  shape = parts.get(path[0]) else return false
  leads_somewhere(shape.parts.value, path[1..])
}

// Whether a path names something that has exactly these parts.
pub spec fn has_parts_at(parts: Parts, path: [Text], found: Parts) -> Bool {
  claim if result {
    leads_somewhere(parts, path) and leads_to_solid(parts, path) == found.is_empty()
  }

  if path.is_empty() { return identical(parts, found) }
  shape = parts.get(path[0]) else return false
  has_parts_at(shape.parts.value, path[1..], found)
}

// Whether a path names a part that has no parts of its own.
pub spec fn leads_to_solid(parts: Parts, path: [Text]) -> Bool {
  claim if result { leads_somewhere(parts, path) }

  if path.is_empty() { return parts.is_empty() }
  shape = parts.get(path[0]) else return false
  leads_to_solid(shape.parts.value, path[1..])
}

// Whether these are two of the parts, in the order in which they were declared.
pub spec fn is_before(parts: Parts, first: Text, second: Text) -> Bool {
  parts.position(first) is some(a) and parts.position(second) is some(b) and a < b
}

// Whether two paths fork, and the first then takes the part that was declared earlier.
pub spec fn leads_earlier(parts: Parts, a: [Text], b: [Text]) -> Bool {
  claim if result { not a.is_prefix_of(b) and not b.is_prefix_of(a) }

  if a.is_empty() or b.is_empty() { return false }
  if a[0] != b[0] { return is_before(parts, a[0], b[0]) }
  shape = parts.get(a[0]) else return false
  leads_earlier(shape.parts.value, a[1..], b[1..])
}

// Extends a path until it names a part that has no parts of its own.
pub spec fn extended_to_solid(parts: Parts, path: [Text]) -> [Text] {
  claim if leads_somewhere(parts, path) {
    path.is_prefix_of(result) and leads_to_solid(parts, result)
  }

  if path.is_empty() {
    return if parts.is_empty() { [] } else { [parts.key_at(0)] + parts.value_at(0).first_solid() }
  }

  shape = parts.get(path[0]) else return []
  [path[0]] + extended_to_solid(shape.parts.value, path[1..])
}

spec fn Shape.first_solid(self) -> [Text] {
  claim leads_to_solid(@parts.value, result)

  if @parts.is_empty() { return [] }
  [@parts.key_at(0)] + @parts.value_at(0).first_solid()
}

// A path leads on to each of the parts that it has.
pub proof fn leads_to_part(parts: Parts, path: [Text], found: Parts, name: Text) {
  require has_parts_at(parts, path, found) and found.has(name)
  claim has_parts_at(parts, path + [name], found[name].parts.value)
  claim extended_to_solid(parts, path).size > path.size

  if path.size > 0 {
    leads_to_part(parts[path[0]].parts.value, path[1..], found, name)
  }
}

// Whatever is inside a whole is in one of its parts.
pub proof fn leads_through_part(parts: Parts, path: [Text], found: Parts, inner: [Text]) {
  require has_parts_at(parts, path, found) and leads_somewhere(parts, inner)
  require path.is_prefix_of(inner) and path.size < inner.size
  claim found.has(inner[path.size])

  if path.size > 0 {
    leads_through_part(parts[path[0]].parts.value, path[1..], found, inner[1..])
  }
}

pub proof fn forks_in_order(parts: Parts, fork: [Text], found: Parts, a: [Text], b: [Text]) {
  require has_parts_at(parts, fork, found) and fork.is_prefix_of(a) and fork.is_prefix_of(b)
  require a.size > fork.size and b.size > fork.size and is_before(found, a[fork.size], b[fork.size])
  claim leads_earlier(parts, a, b)

  if fork.size > 0 {
    forks_in_order(parts[fork[0]].parts.value, fork[1..], found, a[1..], b[1..])
  }
}
