import ./angles { TurnAngle, radians }
import ./engine { Number }
import ./engines { CylinderLine, engine_with }

// How much longer than a 40 mm arm the rod is, in thousandths of a millimeter.
type Spare = Int where 1 <= it <= 1_000_000

test "the piston travels one stroke" {
  linkage = Linkage { arm: 40, rod: 150 }
  expect linkage.height(0).is_near(190, 1e-9) and linkage.height(180_000).is_near(110, 1e-9)
}

test "the rod joins the crank pin to the piston at its own length" (
  spare: Spare,
  turned: TurnAngle,
) {
  linkage = Linkage { arm: 40, rod: 40 + F64(spare) / 1000 }
  across = 40 * radians(turned).sin()
  along = linkage.height(turned) - 40 * radians(turned).cos()
  expect (across.hypot(along) - linkage.rod).abs() < 1e-9
  expect (linkage.rod * linkage.lean(turned).to_radians().sin() - across).abs() < 1e-9
}

test "the acceleration is how the height bends" (spare: Spare, turned: TurnAngle) {
  linkage = Linkage { arm: 40, rod: 41 + F64(spare) / 1000 }
  bend = linkage.height(turned - 10) - 2 * linkage.height(turned) + linkage.height(turned + 10)
  expect (bend / radians(10).powi(2) - linkage.acceleration(turned)).abs() < 0.001
}

test "the shortest and longest lengths that a description can give all make a linkage" {
  most = Int.max_value()
  (stroke, rod) = each((1, 1), (1, most), (most, most), (most, most / 2 + 1))
  engine = engine_with([CylinderLine { rod: Number.units(rod) }], Number.units(stroke))
  expect in_millimeters(engine, engine.cylinders[0]).acceleration(90_000).is_finite()
}
