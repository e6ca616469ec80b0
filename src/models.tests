// Slow and obvious versions of the spec's rules, and engines for the tests to share. Nothing here
// calls the code that it checks.
import ./angles { CycleAngle, TurnAngle }
import ./cam { Cam, CardAngle, Lobe }

pub fn in_degrees(angles: [Int]) -> List<TurnAngle> { angles.map(angle => angle * 1000) }

pub fn card(
  intake_opens: CardAngle,
  intake_closes: CardAngle,
  exhaust_opens: CardAngle,
  exhaust_closes: CardAngle,
) -> Cam {
  Cam {
    intake: Lobe { opens: intake_opens, closes: intake_closes },
    exhaust: Lobe { opens: exhaust_opens, closes: exhaust_closes },
  }
}

// Real cranks have many ties, which freely drawn angles almost never do.
pub type DrawnTop = eighth(Eighth) | anywhere(TurnAngle)
pub type Eighth = Int where 0 <= it < 8

// Few enough to try every timing. Cylinder 1 is at its top at time 0, as in any engine.
pub type DrawnCrank = List<DrawnTop> where it.size <= 8

pub fn tops_of(crank: [DrawnTop]) -> List<TurnAngle> {
  var tops: List<TurnAngle> = [0]
  for top in crank {
    tops.push(match top {
      :eighth(count) => count * 45_000
      :anywhere(angle) => angle
    })
  }

  tops
}

// Every way to choose a turn for each cylinder, with cylinder 1 on the first turn.
pub fn all_timings(tops: [TurnAngle]) -> List<List<CycleAngle>> {
  List.filled_by(1 << (tops.size - 1), choice => {
    List.filled_by<CycleAngle>(tops.size, at => tops[at] + 360_000 * (((choice * 2) >> at) & 1))
  })
}

// The cylinders that fire at each time, from the earliest.
pub fn order_of(timing: [CycleAngle]) -> List<List<Size>> {
  cylinders = List.filled_by<Size>(timing.size, at => at)
  Set.of(timing).keys().sorted().map(time => cylinders.filter(at => timing[at] == time))
}

// The gaps' variance times n^3, from its definition.
pub fn variance_of_gaps(timing: [CycleAngle]) -> Int {
  var total = 0
  for at, time in timing {
    var gap = 720_000
    for other_at, other in timing {
      is_later = other > time or (other == time and other_at > at)
      gap = min(gap, if is_later { other - time } else { other + 720_000 - time })
    }

    total += (gap * timing.size - 720_000).pow(2)
  }

  total
}
