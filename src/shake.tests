import ./angles { Degrees, TurnAngle }
import ./description
import ./engine { Number }
import ./engines {
  CylinderLine, boxer, engine_with, inline_four, inline_six, inline_three, thumper, v8,
}

fn peak_of(text: Str, part: Part = :whole) -> Peak {
  engine = description.parse(text)
  Model(engine).peak(part)
}

// The textbooks' m r w^2, at 3,000 rpm.
fn swing(kilograms: F64, stroke_meters: F64) -> F64 {
  kilograms * stroke_meters / 2 * (100 * math.pi).powi(2)
}

fn is_within(value: F64, expected: F64, margin: F64) -> Bool { (value - expected).abs() <= margin }

test "a lone piston pulls the engine up at its top, by m r w^2 (1 + r/l)" {
  engine = description.parse(thumper)
  force = Model(engine).at(0).force
  expect is_within(force.y, swing(0.4, 0.08) * (1 + 40.0 / 140), 1e-6) and force.x == 0
  expect Model(engine).one_piston() == force.y and peak_of(thumper).force == force.y
}

test "an inline four is left with four times the secondary force" {
  expect peak_of(inline_four, :primary).force < 1e-6 and peak_of(inline_four).rocking < 1e-6

  // It's greatest with the crank level, where each piston adds r / sqrt(l^2 - r^2).
  expected = 4 * swing(0.5, 0.086) * 43 / (145.0 * 145 - 43 * 43).sqrt()
  expect is_within(peak_of(inline_four).force, expected, 1e-6)
}

test "an inline three rocks by the square root of 3 times m r w^2 times its spacing" {
  peak = peak_of(inline_three, :primary)
  expect peak.force < 1e-6 and is_within(peak.rocking, 3.0.sqrt() * swing(0.4, 0.082) * 0.08, 0.01)
}

test "balanced engines have no shake to speak of" {
  expect peak_of(boxer).force < 1e-6
  expect peak_of(inline_six).rocking < 1e-6
  expect peak_of(inline_six).force < swing(0.5, 0.09) / 500  // Only the sixth harmonic is left.
}

test "a cross-plane V8 rocks by the square root of 10, which counterweights cancel" {
  expect is_within(peak_of(v8).rocking, 10.0.sqrt() * swing(0.7, 0.088) * 0.112, 1e-6)
  expect peak_of(v8, :counterweighted).rocking < 1e-6
}

test "the spike from a very short rod isn't missed" {
  engine = engine_with([CylinderLine { rod: 900 }, CylinderLine { crank: 0.1, rod: 40.001 }])
  spike = swing(0.5, 0.08) * 40 / (40.001 * 40.001 - 40 * 40).sqrt()
  expect is_within(Model(engine).peak().force, spike, spike / 1000)
}

test "the peak beside two spikes that nearly cancel isn't missed" {
  engine = engine_with([
    CylinderLine { crank: -0.111, rod: 40.001 },
    CylinderLine { angle: 180, crank: 180.189, rod: 40.001 },
  ])

  // From test/textbook.py, in fine steps.
  expect is_within(Model(engine).peak().force, 155_373, 20)
}

// Each halving brings a rod closer to jamming the crank, from 33 mm to spare down to 0.001 mm.
type Halvings = Int where 0 <= it <= 15
type Offset = Int where -degree <= it <= degree

test "the shake never goes past its peak, however close two spikes are" (
  one: Halvings,
  other: Halvings,
  eighths: u8,
  offset: Offset,
  part: Part,
) {
  angle = Int(eighths) * 45 * degree
  cylinders = [
    CylinderLine { rod: Number.units(40_000 + (32_768 >> one)) },
    CylinderLine {
      angle: Degrees.units(angle),
      crank: Degrees.units(angle + offset),
      rod: Number.units(40_000 + (32_768 >> other)),
    },
  ]
  engine = engine_with(cylinders, settings: "spacing 90")
  model = Model(engine)
  peak = model.peak(part)
  for time in 87 * degree..93 * degree by 3 {
    shake = model.at(time, part)
    expect shake.force.length() <= 1.0001 * peak.force + 1e-6
    expect shake.rocking.length() <= 1.0001 * peak.rocking + 1e-6
  }
}

data Drawn { angle: TurnAngle, crank: TurnAngle, rod_beyond_50: u8, row_beyond_1: u8 }

// Where a piston is, in meters: on its cylinder's axis, a rod's length from its crank pin.
fn piston_position(cylinder: Drawn, crank_turned: F64) -> Vec2<F64> {
  angle = (F64(cylinder.angle) / 1000).to_radians()
  pin_angle = (F64(cylinder.crank) / 1000).to_radians() + crank_turned
  axis = vec2(angle.sin(), angle.cos())
  pin = vec2(pin_angle.sin(), pin_angle.cos()).scale(0.04)
  rod = (50 + F64(cylinder.rod_beyond_50)) / 1000
  axis.scale(pin.dot(axis) + (rod * rod - pin.cross(axis).powi(2)).sqrt())
}

test "the shake is mass times acceleration, from watching the pistons move" (
  first: Drawn,
  others: List<Drawn>,
  time: TurnAngle,
) {
  drawn = [first] + others
  cylinders = drawn.map(each => Cylinder {
    angle: each.angle,
    crank: each.crank,
    rod: Number.units((50 + Int(each.rod_beyond_50)) * 1000),
    row: 1 + Int(each.row_beyond_1),
  })

  // These cylinders may be in the same place, which a description can't say.
  engine = Engine { ..engine_with([CylinderLine {}], settings: "spacing 4"), cylinders }
  rows = drawn.map(each => F64(each.row_beyond_1)).sorted_by(row => row)
  middle = (rows[0] + rows[rows.size - 1]) / 2
  now = (F64(time + first.angle - first.crank) / 1000).to_radians()
  step = 0.0002
  seconds = step / (100 * math.pi)
  var force = vec2(0.0, 0.0), rocking = vec2(0.0, 0.0)
  for each in drawn {
    bend = piston_position(each, now - step)
      + piston_position(each, now + step)
      - piston_position(each, now).scale(2)
    push = bend.scale(-0.5 / seconds.powi(2))
    force += push
    rocking += push.scale((middle - F64(each.row_beyond_1)) * 0.004)
  }

  shake = Model(engine).at(time)
  margin = 0.01 * F64(drawn.size)
  expect (shake.force - force).length() < margin and (shake.rocking - rocking).length() < margin
}
