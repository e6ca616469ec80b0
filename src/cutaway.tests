import ./description

fn sliced(cylinders: [Text]) -> List<List<Size>> {
  lines = cylinders.map(fields => "cylinder crank=0 rod=150 {fields}").join("\n")
  slice_up(description.parse("stroke 80\n{lines}")).map(slice => slice.cylinders)
}

test "each row is a slice, from the front" {
  expect sliced(["angle=45 row=7", "angle=45 row=2", "angle=-45 row=7"]) == [[1], [0, 2]]
}

test "a radial fits in one slice" {
  expect sliced(List.filled_by(9, at => "angle={at * 40} row=1")).size == 1
}

test "cylinders that would overlap are drawn apart" {
  expect sliced(["angle=5 row=1", "angle={each("5.001", "20", "355")} row=1"]) == [[0], [1]]
}

test "any engine can be drawn, with every cylinder in it once" (engine: Engine) {
  player = Player { start: 0, loop_seconds: 4 }
  (drawing, height) = draw(engine, engine.tops().map(top => top), player, 1000)
  expect height > 0 and height.is_finite()
  for part in [
    "class='piston'", "class='rod'", "class='spark'", "class='intake'", "class='exhaust'",
  ] {
    expect drawing.text().count(part) == engine.cylinders.size
  }
}

test "the shortest and longest rods that a description can give are drawn" {
  (stroke, rod) = each(
    ("0.001", "0.001"),
    ("0.001", "9223372036854775.807"),
    ("9223372036854775.807", "4611686018427387.904"),
  )
  cylinders = [0, 180].map(angle => "cylinder angle={angle} crank=0 rod={rod} row=1").join("\n")
  engine = description.parse("stroke {stroke}\n{cylinders}")
  (drawing, _) = draw(engine, [0, 180_000], Player { start: 0, loop_seconds: 4 }, 1000)
  expect drawing.text().count("class='rod'") == 2
}
