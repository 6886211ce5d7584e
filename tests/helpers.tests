// A map to start from, and short ways to read it.

import movable_parts { PartMap, Shape, path_text }

pub fn car() -> Shape {
  Shape.nested([("engine", Shape.of(["piston", "valve"])), ("radio", Shape.solid())])
}

pub fn garage() -> PartMap<Text> {
  var parts = PartMap<Text>.new()
  parts.declare("car", car(), "L1")
  parts
}

pub fn at(dotted: Str) -> List<Text> { dotted.split('.').map(name => Text(name)) }

// Returns the message that a call fails with.
pub fn outcome<R, E: Shown>(call: fn() -> R fails E) -> Text {
  _ = call() catch e { return "{e}" }
  "ok"
}

pub fn listing(parts: PartMap<Text>) -> Text {
  parts.entries().map(entry => "{path_text(entry.path)} {entry.status}").join(", ")
}

pub fn why_not(parts: PartMap<Text>, dotted: Str) -> Text {
  refusal = parts.why_not_take(at(dotted)) else return "ok"
  "{refusal}"
}

pub fn holders(parts: PartMap<Text>) -> List<Int> { parts.holds().map(hold => hold.number) }
