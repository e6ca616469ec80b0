// Adds up the forces with which the moving pistons push back on the engine, at a steady speed.
// In a vector, x points right and y points up, as seen from the front.
import math
import vectors { Vec2, vec2 }
import ./angles { degree, radians, turn }
import ./engine { Cylinder, Engine }
import ./linkage

pub table Part    | label: Str {
  whole           | "all together"
  primary         | "once a turn (primary)"
  secondary       | "twice a turn and faster"
  counterweighted | "all, with counterweights"
}

// `force` shoves the whole engine, in newtons. `rocking` seesaws it about its middle, in newton
// meters, and points the way that the front end is pushed.
pub data Shake { force: Vec2<F64>, rocking: Vec2<F64> }

// The greatest size that each reaches.
pub data Peak { force: F64, rocking: F64 }

pub type Model { engine: read Engine, middle_row: F64 }

pub fn Model.new(engine: read Engine) -> Model {
  rows = engine.cylinders.map(cylinder => cylinder.row).sorted()
  Model { engine, middle_row: (F64(rows[0]) + F64(rows[rows.size - 1])) / 2 }
}

pub fn Model.at(self, time: Int, part: Part = :whole) -> Shake {
  var force = vec2(0.0, 0.0), rocking = vec2(0.0, 0.0)
  for cylinder in @engine.cylinders {
    push = @push(cylinder, time, part)
    meters_ahead = (@middle_row - F64(cylinder.row)) * F64(@engine.row_spacing) / 1000
    force += push
    rocking += push.scale(meters_ahead)
  }

  Shake { force, rocking }
}

// The pistons move alike in both turns, so one is enough.
pub fn Model.peak(self, part: Part = :whole) -> Peak {
  var peak = Peak { force: 0, rocking: 0 }
  for time in 0..turn by @sample_step() {
    shake = @at(time, part)
    peak.force = max(peak.force, shake.force.length())
    peak.rocking = max(peak.rocking, shake.rocking.length())
  }

  peak
}

// The force of cylinder 1's piston at its top, as a yardstick for the leftover shake.
pub fn Model.one_piston(self) -> F64 { @push(@engine.cylinders[0], 0, :whole).length() }

// How many degrees the sharpest of the pistons' spikes reaches to each side.
pub fn Model.narrowest_spike(self) -> F64 {
  var width = F64.infinity()
  for cylinder in @engine.cylinders {
    width = min(width, linkage.in_millimeters(@engine, cylinder).spike_width())
  }

  width
}

// With a hundred steps on each side of a spike, a peak is missed by under one part in ten thousand.
fn Model.sample_step(self) -> Int {
  (@narrowest_spike() * F64(degree) / 100).to_int_clamped(1, degree / 4)
}

fn Model.push(self, cylinder: Cylinder, time: Int, part: Part) -> Vec2<F64> {
  pin = @engine.pin_direction(cylinder, time)
  turned = pin - cylinder.angle
  moving = linkage.in_millimeters(@engine, cylinder)
  axis = toward(cylinder.angle)
  whole = axis.scale(-moving.acceleration(turned))
  primary = axis.scale(moving.arm * radians(turned).cos())

  // Half of the primary force turns with the crank pin, which is what a counterweight can cancel.
  millimeters = match part {
    :whole => whole
    :primary => primary
    :secondary => whole - primary
    :counterweighted => whole - toward(pin).scale(moving.arm / 2)
  }

  radians_a_second = F64(@engine.rpm) * math.tau / 60
  millimeters.scale(F64(@engine.piston_mass) / 1000 * radians_a_second.powi(2) / 1000)
}

fn toward(direction: Int) -> Vec2<F64> { vec2(radians(direction).sin(), radians(direction).cos()) }
