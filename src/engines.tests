// Engines for the tests to share: the examples, a few more, and a way to describe any other.
import ./angles { Degrees }
import ./description
import ./engine { Amount, Engine, Row }

pub const thumper: Str = embed "../examples/single.engine"
pub const inline_three: Str = embed "../examples/inline-3.engine"
pub const inline_four: Str = embed "../examples/inline-4.engine"
pub const inline_six: Str = embed "../examples/inline-6.engine"
pub const boxer: Str = embed "../examples/boxer-4.engine"
pub const v8: Str = embed "../examples/v8.engine"

// The shortest of descriptions. It's two whole lines, so a test's own begin at line 3.
pub const one_cylinder = "stroke 80\ncylinder angle=0 crank=0 rod=140\n"

// Unlike the example, it leaves the order to the program.
pub const four_without_order = """
  stroke 86
  cylinder angle=0 crank=0 rod=145
  cylinder angle=0 crank=180 rod=145
  cylinder angle=0 crank=180 rod=145
  cylinder angle=0 crank=0 rod=145
  """

// A cylinder's line in a description. Without a `row`, it has one of its own.
pub data CylinderLine {
  angle: Degrees = 0,
  crank: Degrees = 0,
  rod: Amount = 150,
  row: Row? = none,
}

fn CylinderLine.written(self) -> Text {
  row_field = if @row is some(row) { " row={row}" } else { "" }
  "cylinder angle={@angle} crank={@crank} rod={@rod}{row_field}"
}

// Writes a description and reads it, so the engine is one that a teacher could give. `settings` has
// any other lines, as in "order 2-1".
pub fn engine_with(cylinders: [CylinderLine], stroke: Amount = 80, settings: Str = "") -> Engine {
  lines = cylinders.map(cylinder => cylinder.written()).join("\n")
  description.parse("stroke {stroke}\n{settings}\n{lines}")
}
