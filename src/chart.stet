// The valve-setting chart: where to stop the crank to set each valve's clearance.
import ./angles { CycleAngle, degree, turn, within_cycle }
import ./cam { Cam, Valve }
import ./strokes { phase_at }

const least_margin = 45 * degree

pub data Setting { time: CycleAngle, valve: Valve, cylinder: Size }

// Returns the settings by time, and each valve's at one time by cylinder.
pub fn settings(cam: Cam, timing: [CycleAngle]) -> List<Setting> {
  both = settings_of(cam, :intake, timing) + settings_of(cam, :exhaust, timing)
  both.sorted_by(setting => setting.time)
}

fn settings_of(cam: Cam, valve: Valve, timing: [CycleAngle]) -> List<Setting> {
  List.filled_by(timing.size, cylinder => {
    Setting { time: stop_for(cam, valve, timing[cylinder]), valve, cylinder }
  })
}

// The timing mark lines up at 0° and 360°, so those are the easiest stops to find. If neither will
// do, the spark always does, since no cam card can have a valve open within 45° of it.
fn stop_for(cam: Cam, valve: Valve, fires_at: CycleAngle) -> CycleAngle {
  at_start = margin(cam, valve, phase_at(0, fires_at))
  after_turn = margin(cam, valve, phase_at(turn, fires_at))
  if max(at_start, after_turn) < least_margin { return fires_at }
  if at_start >= after_turn { 0 } else { turn }
}

// How far the crank has to turn, either way, to reach the valve's opening.
fn margin(cam: Cam, valve: Valve, phase: CycleAngle) -> Int {
  if cam.opens_at(valve) <= phase <= cam.closes_at(valve) { return 0 }
  min(within_cycle(cam.opens_at(valve) - phase), within_cycle(phase - cam.closes_at(valve)))
}
