// Gets every guard in the package proved, by making every public call. Stet looks for a file of
// this name, and also proves the claims of the modules that it imports. Users never load it.

// This only covers the code that's called from here. If it were in movable_parts.stet, each user's
// release would have to prove those guards again for its own tags.
must only panic explicitly

import ./laws
import ./movable_parts { JoinFailure, Mistake, Mode, PartMap, Refusal, RepeatedName, Shape }

// Makes just one call, so that its guards are proved for any map and any arguments. A new public
// call has to be added here, and test/release.sh checks that each of PartMap's is.
pub fn make_any_call(
  edit map: PartMap<Text>,
  call: Str,
  name: Text,
  shape: Shape,
  path: [Text],
  mode: Mode,
  loan: Int?,
  point: Int,
) {
  match call {
    "new" => map = PartMap<Text>.new()
    "declare" => map.declare(name, shape, "")
    "remove" => map.remove(name)
    "take" => map.take(path, "")
    "refill" => map.refill(path)
    "lend" => map.lend(path, mode, "")
    "return_loan" => map.return_loan(path, loan)
    "upgrade" => map.upgrade(path, loan)
    "save" => { _ = map.save() }
    "go_back" => map.go_back(point)
    "join" => map.join(point)
    "discard" => map.discard(point)
    "has" => { _ = map.has(path) }
    "why_not_take" => { _ = map.why_not_take(path) }
    "why_not_lend" => { _ = map.why_not_lend(path, mode) }
    "status" => { _ = map.status(path) }
    "entries" => { _ = map.entries(path) }
    "holds" => { _ = map.holds(path) }
    else => {}
  }
}

// This uses the other two ways to make a shape.
pub fn make_any_shape(names: [Text]) -> Shape { Shape.of(names) }

pub fn make_each_message(
  refusal: Refusal<Text>,
  failure: JoinFailure<Text>,
  mistake: Mistake,
  repeated: RepeatedName,
) -> Text {
  "{refusal} {failure} {mistake} {repeated}"
}
