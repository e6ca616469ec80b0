// The cam, which says when the valves open and close. Every cylinder has the same one, so its times
// are phases: how far the crank has turned since that cylinder fired.
import ./angles { CycleAngle, cycle, degree, half_turn, turn }

pub table Valve | stroke_start: CycleAngle {
  intake        | turn
  exhaust       | half_turn
}

// Crank degrees, as on a cam card.
pub type CardAngle = Tenths where -45 <= it <= 135
pub type Tenths = Decimal(1)

// A valve opens this far before its own stroke begins, and closes this far after that ends.
pub data Lobe { opens: CardAngle, closes: CardAngle }

// How many crank degrees earlier than its card says a cam is installed. A negative one retards it.
pub type Advance = Tenths where -60 <= it <= 60

// The spark is 180° from either bottom, and no valve may be open across it.
pub data Cam { intake: Lobe, exhaust: Lobe, advance: Advance = 0 }
  where exhaust.opens + advance <= 180, intake.closes - advance <= 180

pub data OpenAtSpark { valve: Valve }

// An engine that's described without a cam has each valve open for exactly its own stroke.
pub const textbook = Cam {
  intake: Lobe { opens: 0, closes: 0 },
  exhaust: Lobe { opens: 0, closes: 0 },
}

pub const full_lift = 1000

pub fn to_angle(degrees: Tenths) -> Int { degrees.units * (degree / 10) }

pub fn Cam.with_advance(self, advance: Advance) -> Cam {
  // It's refused just if the exhaust would open before the spark, or the intake close after it.
  spec earlier = 100 * (advance.units - @advance.units)
  claim fails == (@opens_at(:exhaust) - earlier < 0 or @closes_at(:intake) - earlier > 720_000)
  claim if succeeds {
    result.advance == advance and result.intake == @intake and result.exhaust == @exhaust
  }

  if @exhaust.opens + advance > 180 { fail OpenAtSpark { valve: :exhaust } }
  if @intake.closes - advance > 180 { fail OpenAtSpark { valve: :intake } }
  Cam { ..self, advance }
}

pub fn Cam.lobe(self, valve: Valve) -> Lobe {
  match valve {
    :intake => @intake
    :exhaust => @exhaust
  }
}

pub fn Cam.opens_at(self, valve: Valve) -> CycleAngle {
  valve.stroke_start - to_angle(@lobe(valve).opens) - to_angle(@advance)
}

// This is a whole cycle for a valve that closes just as the next spark comes.
pub fn Cam.closes_at(self, valve: Valve) -> Int {
  valve.stroke_start + half_turn + to_angle(@lobe(valve).closes) - to_angle(@advance)
}

pub fn Cam.duration(self, valve: Valve) -> Int { @closes_at(valve) - @opens_at(valve) }

// A card has only tenths of a degree, so no halving here has to round.
pub fn Cam.peaks_at(self, valve: Valve) -> CycleAngle {
  claim result - @opens_at(valve) == @closes_at(valve) - result

  (@opens_at(valve) + @closes_at(valve)) / 2
}

// The intake's is after the top between the two valves' strokes, and the exhaust's is before it. An
// advance can take one past that top, and then it's negative.
pub fn Cam.centerline(self, valve: Valve) -> Int {
  match valve {
    :intake => @peaks_at(valve) - turn
    :exhaust => turn - @peaks_at(valve)
  }
}

pub fn Cam.lobe_separation(self) -> Int {
  claim 2 * result == @centerline(:intake) + @centerline(:exhaust)

  (@centerline(:intake) + @centerline(:exhaust)) / 2
}

// A card's range lets neither valve's opening lie wholly within the other's.
pub fn Cam.overlap(self) -> Int {
  claim result == max(
    min(@closes_at(:intake), @closes_at(:exhaust)) - max(@opens_at(:intake), @opens_at(:exhaust)),
    0,
  )

  max(@closes_at(:exhaust) - @opens_at(:intake), 0)
}

// How far a valve is open, from 0 to `full_lift`. It rises and falls in one arch.
pub fn Cam.lift(self, valve: Valve, phase: CycleAngle) -> Int {
  claim 0 <= result <= full_lift
  claim (result > 0) == (@opens_at(valve) < phase < @closes_at(valve))
  claim if phase == @peaks_at(valve) { result == full_lift }

  if not (@opens_at(valve) < phase < @closes_at(valve)) { return 0 }
  arch(phase - @opens_at(valve), @closes_at(valve) - phase)
}

// The lift at a point this far from the opening and from the closing. It's rounded up, so that a
// valve that's only just open doesn't look shut.
fn arch(done: CycleAngle, left: CycleAngle) -> Int {
  require done > 0, left > 0
  claim 0 < result <= full_lift
  claim if done == left { result == full_lift }

  square = (done + left) * (done + left)
  (4 * full_lift * done * left).ceil_div(square)
}

// The valves follow the card, early by the advance, whatever the table and the helpers above say.
// The unit of both is a tenth of a degree.
pub proof fn valves_follow_card(cam: Cam, phase: CycleAngle) {
  spec on_card = phase + 100 * cam.advance.units
  claim (cam.lift(:intake, phase) > 0)
    == (360_000 - 100 * cam.intake.opens.units < on_card < 540_000 + 100 * cam.intake.closes.units)
  claim (cam.lift(:exhaust, phase) > 0)
    == (180_000 - 100 * cam.exhaust.opens.units
      < on_card
      < 360_000 + 100 * cam.exhaust.closes.units)
}

// However the same cam is installed, all its openings and closings move together.
pub proof fn advance_only_shifts(cam: Cam, moved: Cam, valve: Valve) {
  require moved.intake == cam.intake, moved.exhaust == cam.exhaust

  spec earlier = 100 * (moved.advance.units - cam.advance.units)
  claim moved.opens_at(valve) == cam.opens_at(valve) - earlier
  claim moved.closes_at(valve) == cam.closes_at(valve) - earlier
  claim moved.duration(valve) == cam.duration(valve)
  claim moved.overlap() == cam.overlap()
  claim moved.lobe_separation() == cam.lobe_separation()
}

// No cam lets the flame into a port as the charge is lit. Both valves are shut for 90°, which is
// centered on the spark unless an advance moves it.
pub proof fn valves_are_shut_near_spark(cam: Cam, valve: Valve, phase: CycleAngle) {
  spec on_card = phase + 100 * cam.advance.units
  claim cam.lift(valve, 0) == 0
  claim if on_card <= 45 * degree or on_card >= cycle - 45 * degree { cam.lift(valve, phase) == 0 }

  // A lift that's cut off at the spark wouldn't count as shut.
  claim 0 <= cam.opens_at(valve) < cam.closes_at(valve) <= cycle
}
