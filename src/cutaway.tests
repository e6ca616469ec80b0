import ./angles { Degrees }
import ./engine { Amount }
import ./engines { CylinderLine, engine_with }

// Slices an engine whose cylinders have these angles and rows.
fn sliced(places: [(Degrees, Row)]) -> List<List<Size>> {
  engine = engine_with(places.map(((angle, row)) => CylinderLine { angle, row }))
  slice_up(engine).map(slice => slice.cylinders)
}

test "each row is a slice, from the front" {
  expect sliced([(45, 7), (45, 2), (-45, 7)]) == [[1], [0, 2]]
}

test "a radial fits in one slice" {
  expect sliced(List.filled_by<(Degrees, Row)>(9, at => (Degrees(at * 40), 1))).size == 1
}

test "cylinders that would overlap are drawn apart" {
  expect sliced([(5, 1), (each(5.001, 20, 355), 1)]) == [[0], [1]]
}

test "so are two in the very same place, though no description can have them" {
  single = engine_with([CylinderLine { rod: each(40.001, 150, 9223372036854775.807) }])
  doubled = Engine { ..single, cylinders: single.cylinders + single.cylinders }
  expect slice_up(doubled).map(slice => slice.cylinders) == [[0], [1]]
}

test "any engine can be drawn, with every cylinder in it once" (engine: Engine) {
  player = Player { start: 0, loop_seconds: 4 }
  (drawing, height) = draw(engine, engine.tops().map(top => top), player, 1000)
  expect height > 0 and height.is_finite()
  for part in [
    "class='piston'", "class='rod'", "class='spark'", "class='intake'", "class='exhaust'",
  ] {
    expect drawing.text().count(part) == engine.cylinders.size
  }
}

test "the shortest and longest rods that a description can give are drawn" {
  (stroke, rod): (Amount, Amount) = each(
    (0.001, 0.001),
    (0.001, 9223372036854775.807),
    (9223372036854775.807, 4611686018427387.904),
  )
  cylinders = [CylinderLine { rod, row: 1 }, CylinderLine { angle: 180, rod, row: 1 }]
  engine = engine_with(cylinders, stroke)
  (drawing, _) = draw(engine, [0, 180_000], Player { start: 0, loop_seconds: 4 }, 1000)
  expect drawing.text().count("class='rod'") == 2
}
