// A map to start from, and short ways to change it and to read it.

import movable_parts { Mistake, Mode, PartMap, Refusal, Shape, path_text }

pub fn car() -> Shape {
  Shape.nested([("engine", Shape.of(["piston", "valve"])), ("radio", Shape.solid())])
}

pub fn garage() -> PartMap<Text> {
  var parts = PartMap<Text>.new()
  parts.declare("car", car(), "L1")
  parts
}

pub fn at(dotted: Str) -> List<Text> { dotted.split('.').map(name => Text(name)) }

// The calls that change what holds a part.
pub type Verb = take | refill | lend(Mode) | return_loan | upgrade

pub fn apply(edit parts: PartMap<Text>, verb: Verb, path: [Text]) fails Refusal<Text> | Mistake {
  match verb {
    :take => parts.take(path, "")
    :refill => parts.refill(path)
    :lend(mode) => parts.lend(path, mode, "")
    :return_loan => parts.return_loan(path)
    :upgrade => parts.upgrade(path)
  }
}

// Returns the message that a call fails with.
pub fn outcome<R, E: Shown>(call: fn() -> R fails E) -> Text {
  _ = call() catch e { return "{e}" }
  "ok"
}

pub fn listing(parts: PartMap<Text>) -> Text {
  parts.entries().map(entry => "{path_text(entry.path)} {entry.status}").join(", ")
}

pub fn why_not(parts: PartMap<Text>, dotted: Str) -> Text {
  refusal = parts.why_not_take(at(dotted)) else return "ok"
  "{refusal}"
}

pub fn holders(parts: PartMap<Text>) -> List<Int> { parts.holds().map(hold => hold.number) }
