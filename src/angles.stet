// Angles are whole thousandths of a degree, so that equal gaps between sparks compare as equal.
import math

pub const degree = 1000
pub const half_turn = 180 * degree
pub const turn = 360 * degree

// A four-stroke engine repeats itself after two turns of the crank.
pub const cycle = 2 * turn

// A direction, or a moment within one turn of the crank.
pub type TurnAngle = Int where 0 <= it < turn

// A moment within the two turns.
pub type CycleAngle = Int where 0 <= it < cycle

// An angle as people write it.
pub type Degrees = Decimal(3)

// A point on the unit circle, but for rounding. The prover can't follow a sine or a cosine, so this
// says all that it needs to know of them.
pub data OnCircle { sin: F64, cos: F64 }
  where sin.abs() <= 1, cos.abs() <= 1, (sin * sin + cos * cos - 1).abs() <= 1e-15

// Inlining lets the shake's inner loop share this cosine with its own.
pub inline fn on_circle(angle: Int) -> OnCircle {
  OnCircle { sin: radians(angle).sin(), cos: radians(angle).cos() }
}

pub fn within_turn(angle: Int) -> TurnAngle { angle.floor_mod(turn) }
pub fn within_cycle(angle: Int) -> CycleAngle { angle.floor_mod(cycle) }
pub fn radians(angle: Int) -> F64 { F64(angle) * math.tau / F64(turn) }
pub fn show(angle: Int) -> Text { "{Degrees.units(angle).text().without_trailing_zeros()}°" }

test "every angle within a turn either way is on the circle" {
  for angle in -turn..=turn {
    point = on_circle(angle)
    expect (point.sin.hypot(point.cos) - 1).abs() <= 1e-15
  }
}

expect within_turn(-45 * degree) == 315 * degree
expect show(cycle) == "720°"
expect show(51_430) == "51.43°"
