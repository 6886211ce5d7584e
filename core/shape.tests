test "a part is found by its path, and parts keep their order" {
  engine = Shape.of(["valve", "piston"])
  car = Shape.nested([("engine", engine), ("radio", Shape.solid())])
  expect (try parts_at(car.parts.value, [])).keys() == ["engine", "radio"]
  expect (try parts_at(car.parts.value, ["engine"])).keys() == ["valve", "piston"]
  expect (try parts_at(car.parts.value, ["engine", "piston"])).is_empty()
  expect parts_at(car.parts.value, ["piston"]) is none
    and parts_at(car.parts.value, ["radio", "dial"]) is none
}

test "siblings can't share a name" {
  expect Shape.of(["x", "y", "x"]) fails RepeatedName { name: "x" }
}

test "a repeated name is quoted as it would be in a path" {
  expect "{RepeatedName { name: "x" }}" == "two parts are named x"
  expect "{RepeatedName { name: "" }}" == `two parts are named ""`
  expect "{RepeatedName { name: "M3.5" }}" == `two parts are named "M3.5"`
}

test "a name may be any text, and may be used again at another level" {
  inner = Shape.of(["bolt M3.5", ""])
  outer = Shape.nested([("bolt M3.5", inner)])
  expect parts_at(outer.parts.value, ["bolt M3.5", "bolt M3.5"]) is not none
  expect parts_at(outer.parts.value, ["bolt M3.5", ""]) is not none
    and parts_at(outer.parts.value, ["bolt M3", "5"]) is none
}

test "a shape with 2^100 parts costs no more than its description" {
  var shape = Shape.solid()
  for _ in 0..100 { shape = Shape.nested([("left", shape), ("right", shape)]) }
  expect parts_at(shape.parts.value, List<Text>.filled(100, "right")) is not none
  expect parts_at(shape.parts.value, List<Text>.filled(101, "right")) is none
}
