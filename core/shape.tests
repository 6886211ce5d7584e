test "a part is found by its path, and parts keep their order" {
  engine = Shape.of(["valve", "piston"])
  car = Shape.nested([("engine", engine), ("radio", Shape.solid())])
  expect (try car.part([])).parts.keys() == ["engine", "radio"]
  expect (try car.part(["engine"])).parts.keys() == ["valve", "piston"]
  expect (try car.part(["engine", "piston"])).parts.is_empty()
  expect car.part(["piston"]) is none and car.part(["radio", "dial"]) is none
}

test "siblings can't share a name" {
  expect Shape.of(["x", "y", "x"]) fails RepeatedName { name: "x" }
}

test "a name may be any text, and may be used again at another level" {
  inner = Shape.of(["bolt M3.5", ""])
  outer = Shape.nested([("bolt M3.5", inner)])
  expect outer.part(["bolt M3.5", "bolt M3.5"]) is not none
  expect outer.part(["bolt M3.5", ""]) is not none and outer.part(["bolt M3", "5"]) is none
}

test "a shape with 2^100 parts costs no more than its description" {
  var shape = Shape.solid()
  for _ in 0..100 { shape = Shape.nested([("left", shape), ("right", shape)]) }
  expect shape.part(List<Text>.filled(100, "right")) is not none
  expect shape.part(List<Text>.filled(101, "right")) is none
}
