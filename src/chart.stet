// The valve-setting chart: where to stop the crank to set each valve's clearance.
import ./angles { CycleAngle, degree, half_turn, turn, within_cycle }
import ./cam { Cam, Valve }
import ./strokes { phase_at }

const least_margin = 45 * degree

pub data Setting { time: CycleAngle, valve: Valve, cylinder: Size }

// Whether the valve is shut for 45° to each side of this time.
pub spec fn stays_shut(cam: Cam, valve: Valve, fires_at: CycleAngle, time: CycleAngle) -> Bool {
  every nudge in -45_000..=45_000 { cam.lift(valve, phase_at(time + nudge, fires_at)) == 0 }
}

// Returns the settings by time, and each valve's at one time by cylinder.
pub fn settings(cam: Cam, timing: [CycleAngle]) -> List<Setting> {
  // Every valve is set exactly once.
  claim every valve: Valve {
    every cylinder in 0..timing.size {
      result.count(setting => setting.valve == valve and setting.cylinder == cylinder) == 1
    }
  }

  // A clearance that's set on the cam's lobe would be wrong.
  claim every setting in result {
    setting.cylinder < timing.size
      and stays_shut(cam, setting.valve, timing[setting.cylinder], setting.time)
  }

  claim every at in 1..result.size { result[at - 1].time <= result[at].time }

  both = settings_of(cam, :intake, timing) + settings_of(cam, :exhaust, timing)
  both.sorted_by(setting => setting.time)
}

fn settings_of(cam: Cam, valve: Valve, timing: [CycleAngle]) -> List<Setting> {
  List.filled_by(timing.size, cylinder => {
    Setting { time: stop_for(cam, valve, timing[cylinder]), valve, cylinder }
  })
}

// The timing mark lines up at 0° and 360°, so those are the easiest stops to find. If neither will
// do, the spark does, unless an advance has brought the valve's opening near it.
fn stop_for(cam: Cam, valve: Valve, fires_at: CycleAngle) -> CycleAngle {
  claim stays_shut(cam, valve, fires_at, result)

  // There's no extra stop if a main one would do, and no bottom if the spark would.
  claim result == 0
    or result == turn
    or result == fires_at
    or (cam.advance != 0
      and not stays_shut(cam, valve, fires_at, fires_at)
      and (result - fires_at).floor_mod(turn) == half_turn)
  claim if stays_shut(cam, valve, fires_at, 0) or stays_shut(cam, valve, fires_at, turn) {
    result == 0 or result == turn
  }

  at_start = margin(cam, valve, phase_at(0, fires_at))
  after_turn = margin(cam, valve, phase_at(turn, fires_at))
  if max(at_start, after_turn) >= least_margin {
    return if at_start >= after_turn { 0 } else { turn }
  }

  if margin(cam, valve, 0) >= least_margin { return fires_at }
  within_cycle(fires_at + far_bottom(valve))
}

// From the spark to the bottom that's away from a valve's own stroke.
table far_bottom(valve: Valve) -> Int {
  :intake  => half_turn
  :exhaust => -half_turn
}

// How far the crank has to turn, either way, to reach the valve's opening.
fn margin(cam: Cam, valve: Valve, phase: CycleAngle) -> Int {
  if cam.opens_at(valve) <= phase <= cam.closes_at(valve) { return 0 }
  min(within_cycle(cam.opens_at(valve) - phase), within_cycle(phase - cam.closes_at(valve)))
}
