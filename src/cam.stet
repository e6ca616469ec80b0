// The cam, which says when the valves open and close. Every cylinder has the same one, so its times
// are phases: how far the crank has turned since that cylinder fired.
import ./angles { CycleAngle, degree, half_turn, turn }

pub table Valve | stroke_start: CycleAngle {
  intake        | turn
  exhaust       | half_turn
}

// Crank degrees, as on a cam card.
pub type CardAngle = Tenths where -45 <= it <= 135
pub type Tenths = Decimal(1)

// A valve opens this far before its own stroke begins, and closes this far after that ends.
pub data Lobe { opens: CardAngle, closes: CardAngle }

pub data Cam { intake: Lobe, exhaust: Lobe }

// An engine that's described without a cam has each valve open for exactly its own stroke.
pub const textbook = Cam {
  intake: Lobe { opens: 0, closes: 0 },
  exhaust: Lobe { opens: 0, closes: 0 },
}

pub const full_lift = 1000

pub fn to_angle(degrees: CardAngle) -> Int { degrees.units * (degree / 10) }

pub fn Cam.lobe(self, valve: Valve) -> Lobe {
  match valve {
    :intake => @intake
    :exhaust => @exhaust
  }
}

pub fn Cam.opens_at(self, valve: Valve) -> CycleAngle {
  valve.stroke_start - to_angle(@lobe(valve).opens)
}

pub fn Cam.closes_at(self, valve: Valve) -> CycleAngle {
  valve.stroke_start + half_turn + to_angle(@lobe(valve).closes)
}

pub fn Cam.duration(self, valve: Valve) -> Int { @closes_at(valve) - @opens_at(valve) }

// A card has only tenths of a degree, so no halving here has to round.
pub fn Cam.peaks_at(self, valve: Valve) -> CycleAngle { (@opens_at(valve) + @closes_at(valve)) / 2 }

// The intake's is after the top between the two valves' strokes, and the exhaust's is before it.
pub fn Cam.centerline(self, valve: Valve) -> Int {
  match valve {
    :intake => @peaks_at(valve) - turn
    :exhaust => turn - @peaks_at(valve)
  }
}

pub fn Cam.lobe_separation(self) -> Int { (@centerline(:intake) + @centerline(:exhaust)) / 2 }

// A card's range lets neither valve's opening lie wholly within the other's.
pub fn Cam.overlap(self) -> Int { max(@closes_at(:exhaust) - @opens_at(:intake), 0) }

// How far a valve is open, from 0 to `full_lift`. It rises and falls in one arch.
pub fn Cam.lift(self, valve: Valve, phase: CycleAngle) -> Int {
  claim 0 <= result <= full_lift
  claim (result > 0) == (@opens_at(valve) < phase < @closes_at(valve))

  done = phase - @opens_at(valve)
  duration = @duration(valve)
  if not (0 < done < duration) { return 0 }
  (4 * full_lift * done * (duration - done)).ceil_div(duration * duration)
}
