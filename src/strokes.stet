// The four strokes of one cylinder. Its *phase* is how far the crank has turned since it fired.
import ./angles { CycleAngle, cycle, degree, half_turn, turn, within_cycle, within_turn }
import ./cam { Valve }
import ./engine { Engine }
import ./firing { Timing, is_allowed }

pub table Stroke | label: Str | start: CycleAngle {
  burn           | "burn"     | 0
  expel          | "expel"    | half_turn
  draw_in        | "draw in"  | turn
  squeeze        | "squeeze"  | turn + half_turn
}

pub const full_lift = 1000

pub fn phase_at(time: Int, fires_at: CycleAngle) -> CycleAngle {
  within_cycle(within_cycle(time) - fires_at)
}

pub fn stroke_at(phase: CycleAngle) -> Stroke {
  claim result.start <= phase < result.start + half_turn

  Stroke.all[phase / half_turn]
}

// How far a valve is open, from 0 to `full_lift`. It rises and falls in one arch.
pub fn lift(valve: Valve, phase: CycleAngle) -> Int {
  claim 0 <= result <= full_lift
  claim (result > 0) == (0 < phase - valve.stroke_start < half_turn)

  if stroke_at(phase).start != valve.stroke_start { return 0 }
  done = phase % half_turn
  (4 * full_lift * done * (half_turn - done)).ceil_div(half_turn * half_turn)
}

// No charge escapes: from the start of the squeeze to the end of the burn, both valves are shut.
// Nor are they ever open together.
pub proof fn cylinder_is_sealed(phase: CycleAngle) {
  claim if phase <= half_turn or phase >= cycle - half_turn {
    lift(:intake, phase) == 0 and lift(:exhaust, phase) == 0
  }

  claim lift(:intake, phase) == 0 or lift(:exhaust, phase) == 0
}

// The engine breathes the right way, whatever the tables above say: after the burn, the rising
// piston pushes the gas out, and then the falling one draws a fresh charge in.
pub proof fn cylinder_breathes(phase: CycleAngle) {
  claim (lift(:exhaust, phase) > 0) == (180 * degree < phase < 360 * degree)
  claim (lift(:intake, phase) > 0) == (360 * degree < phase < 540 * degree)
}

// A cylinder's strokes keep step with its crank pin. So it fires once in a cycle, just as the
// squeeze ends, with the pin pointing straight up the cylinder and both valves shut.
pub proof fn fires_at_top(engine: Engine, timing: Timing, index: Size, time: CycleAngle) {
  require is_allowed(engine.tops(), timing), index < timing.size
  claim engine.pin_direction(engine.cylinders[index], time)
    == within_turn(engine.cylinders[index].angle + phase_at(time, timing[index]))
  claim (phase_at(time, timing[index]) == 0) == (time == timing[index])
  claim if time == timing[index] {
    engine.pin_direction(engine.cylinders[index], time) == engine.cylinders[index].angle
      and stroke_at(phase_at(time - 1, timing[index])) == :squeeze
      and lift(:intake, phase_at(time, timing[index])) == 0
      and lift(:exhaust, phase_at(time, timing[index])) == 0
  }
}
