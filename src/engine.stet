// An engine as it's seen from the front. Directions are clockwise from straight up, and the crank
// turns clockwise. Time is the angle that the crank has turned since cylinder 1 was at its top.
import ./angles { CycleAngle, TurnAngle, turn, within_turn }
import ./cam { Cam }
import ./firing_order { Order }

// A length in millimeters, a mass in grams or a speed in turns a minute.
pub type Amount = Number where it > 0
pub type Number = Decimal(3)

// It heads the report and the picture, so there has to be something to read.
pub type Name = Text where not it.is_blank()

// A place along the crank, counted from the front. The two cylinders of a V share one.
pub type Row = Int where it >= 1

pub data Cylinder {
  angle: TurnAngle,  // where the cylinder points
  crank: TurnAngle,  // where its crank pin points, with the crank held still in any one position
  rod: Amount,
  row: Row,
}

pub data Engine {
  name: Name,
  stroke: Amount,
  piston_mass: Amount,
  rpm: Amount,
  row_spacing: Amount,
  cylinders: List<Cylinder>,
  order: Order? = none,  // the order that was asked for, which names each cylinder once
  cam: Cam? = none,
} where cylinders.size >= 1, every cylinder in cylinders { can_turn(cylinder.rod, stroke) }

// A rod that's no longer than the crank's arm, which is half the stroke, would jam the crank.
pub fn can_turn(rod: Amount, stroke: Amount) -> Bool {
  claim result == (2 * rod.units > stroke.units)

  rod.units > stroke.units / 2
}

// Whether no two cylinders both share a row and point the same way.
pub spec fn are_apart(cylinders: [Cylinder]) -> Bool {
  every later in 0..cylinders.size {
    every earlier in 0..later {
      cylinders[earlier].row != cylinders[later].row
        or cylinders[earlier].angle != cylinders[later].angle
    }
  }
}

// Finds the first cylinder that's in an earlier one's place, and returns both their indexes.
pub fn first_repeat(cylinders: [Cylinder]) -> (Size, Size)? {
  claim if result is none { are_apart(cylinders) }

  var taken = Map<(Row, TurnAngle), Size>()
  for index, cylinder in cylinders {
    invariant every at in 0..index { taken.has((cylinders[at].row, cylinders[at].angle)) }

    place = (cylinder.row, cylinder.angle)
    if taken.get(place) is some(earlier) { return (earlier, index) }
    taken[place] = index
  }

  none
}

// Where a cylinder's crank pin points at a given time.
pub fn Engine.pin_direction(self, cylinder: Cylinder, time: Int) -> TurnAngle {
  first = @cylinders[0]
  within_turn(cylinder.crank + first.angle - first.crank + within_turn(time))
}

// The other claims lean on `pin_direction`, so these pin it down: the crank keeps its described
// shape, turns clockwise with time, and has cylinder 1 at its top at time 0.
pub proof fn crank_turns_as_one(engine: Engine, one: Cylinder, other: Cylinder, time: CycleAngle) {
  claim (engine.pin_direction(one, time) - engine.pin_direction(other, time)).floor_mod(turn)
    == (one.crank - other.crank).floor_mod(turn)
  claim engine.pin_direction(one, time) == (engine.pin_direction(one, 0) + time) % turn
  claim engine.pin_direction(engine.cylinders[0], 0) == engine.cylinders[0].angle
}

// When a piston is at the top of its cylinder, which happens once in each turn.
pub fn Engine.top(self, cylinder: Cylinder) -> TurnAngle {
  // The piston is at its top just when the crank pin points straight up the cylinder.
  claim every time: Int {
    (@pin_direction(cylinder, time) == cylinder.angle) == (time.floor_mod(turn) == result)
  }

  within_turn(cylinder.angle - @pin_direction(cylinder, 0))
}

pub fn Engine.tops(self) -> List<TurnAngle> { @cylinders.map(cylinder => @top(cylinder)) }
