// Engines for the tests to share: the examples, a few more, and a way to describe any other.
import ./angles { Degrees }
import ./description
import ./engine { Amount, Engine, Row }

pub const thumper: Str = embed "../examples/single.engine"
pub const inline_three: Str = embed "../examples/inline-3.engine"
pub const inline_four: Str = embed "../examples/inline-4.engine"
pub const inline_six: Str = embed "../examples/inline-6.engine"
pub const boxer: Str = embed "../examples/boxer-4.engine"
pub const v8: Str = embed "../examples/v8.engine"

// The shortest of descriptions. It's two whole lines, so a test's own begin at line 3.
pub const one_cylinder = "stroke 80\ncylinder angle=0 crank=0 rod=140\n"

// Unlike the example, it leaves the order to the program.
pub const four_without_order = """
  stroke 86
  cylinder angle=0 crank=0 rod=145
  cylinder angle=0 crank=180 rod=145
  cylinder angle=0 crank=180 rod=145
  cylinder angle=0 crank=0 rod=145
  """

// Its numbers are rounder than the example's.
pub const v_twin = """
  name V-twin
  stroke 100
  cylinder angle=-22.5 crank=0 rod=190 row=1
  cylinder angle=22.5 crank=0 rod=190 row=1
  """

pub const v_twin_report = """
  V-twin, 2 cylinders

  Firing order 1-2, with gaps of 405° 315°
      cylinder    fires at  then waits
             1          0°        405°
             2        405°        315°

  This crank allows 2 ways to fire.
    Less even:    1-2, with gaps of 45° 675°

  Leftover shake at 3,000 rpm, where one piston alone pulls 3,116.7 N
                                force, N rocking, Nm
    all together                 5,075.4         0.0
    once a turn (primary)        4,212.1         0.0
    twice a turn and faster        863.3         0.0
    all, with counterweights     2,608.0         0.0

  """

// A cylinder's line in a description. Without a `row`, it has one of its own.
pub data CylinderLine {
  angle: Degrees = 0,
  crank: Degrees = 0,
  rod: Amount = 150,
  row: Row? = none,
}

fn CylinderLine.written(self) -> Text {
  row_field = if @row is some(row) { " row={row}" } else { "" }
  "cylinder angle={@angle} crank={@crank} rod={@rod}{row_field}"
}

// Writes a description and reads it, so the engine is one that a teacher could give. `settings` has
// any other lines, as in "order 2-1".
pub fn engine_with(cylinders: [CylinderLine], stroke: Amount = 80, settings: Str = "") -> Engine {
  lines = cylinders.map(cylinder => cylinder.written()).join("\n")
  description.parse("stroke {stroke}\n{settings}\n{lines}")
}
