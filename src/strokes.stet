// The four strokes of one cylinder. Its *phase* is how far the crank has turned since it fired.
import ./angles { CycleAngle, cycle, degree, half_turn, turn, within_cycle, within_turn }
import ./cam { Cam, textbook }
import ./engine { Engine }
import ./firing { Timing, is_allowed }

pub table Stroke | label: Str | start: CycleAngle {
  burn           | "burn"     | 0
  expel          | "expel"    | half_turn
  draw_in        | "draw in"  | turn
  squeeze        | "squeeze"  | turn + half_turn
}

pub fn phase_at(time: Int, fires_at: CycleAngle) -> CycleAngle {
  within_cycle(within_cycle(time) - fires_at)
}

pub fn stroke_at(phase: CycleAngle) -> Stroke {
  claim result.start <= phase < result.start + half_turn

  Stroke.all[phase / half_turn]
}

// Without a cam, no charge escapes: from the start of the squeeze to the end of the burn, both
// valves are shut. Nor are they ever open together.
pub proof fn cylinder_is_sealed(phase: CycleAngle) {
  claim if phase <= half_turn or phase >= cycle - half_turn {
    textbook.lift(:intake, phase) == 0 and textbook.lift(:exhaust, phase) == 0
  }

  claim textbook.lift(:intake, phase) == 0 or textbook.lift(:exhaust, phase) == 0
}

// Without a cam, the engine breathes by the book, whatever the tables say: after the burn, the
// rising piston pushes the gas out, and then the falling one draws a fresh charge in.
pub proof fn cylinder_breathes(phase: CycleAngle) {
  claim (textbook.lift(:exhaust, phase) > 0) == (180 * degree < phase < 360 * degree)
  claim (textbook.lift(:intake, phase) > 0) == (360 * degree < phase < 540 * degree)
}

// A cylinder's strokes keep step with its crank pin. So it fires once in a cycle, just as the
// squeeze ends, with the pin pointing straight up the cylinder and both valves shut by any cam.
pub proof fn fires_at_top(engine: Engine, cam: Cam, timing: Timing, index: Size, time: CycleAngle) {
  require is_allowed(engine.tops(), timing), index < timing.size
  claim engine.pin_direction(engine.cylinders[index], time)
    == within_turn(engine.cylinders[index].angle + phase_at(time, timing[index]))
  claim (phase_at(time, timing[index]) == 0) == (time == timing[index])
  claim if time == timing[index] {
    engine.pin_direction(engine.cylinders[index], time) == engine.cylinders[index].angle
      and stroke_at(phase_at(time - 1, timing[index])) == :squeeze
      and cam.lift(:intake, phase_at(time, timing[index])) == 0
      and cam.lift(:exhaust, phase_at(time, timing[index])) == 0
  }
}
