// Firing orders: how they're written, and how they match up with timings.
//
// A timing says when each cylinder fires, but an order only says which comes next. So each timing
// has one order, while an order can fit several timings, of which an `order` line gets just one.
import ./angles { CycleAngle, TurnAngle, cycle, turn, within_cycle, within_turn }
import ./firing { Timing, is_allowed }

// Each step has the indexes of the cylinders that fire together.
pub type Order = List<List<Size>>

// Writes a firing order as mechanics do, as in "1-3-4-2". A plus joins cylinders that fire
// together. This fills one text for speed: making a text for each cylinder, and joining those, has
// a long list of orders take a sixth longer.
pub fn write(order: Order) -> Text {
  var text = ""
  for step, together in order {
    for at, cylinder in together {
      if at > 0 { text.push('+') } else if step > 0 { text.push('-') }
      text.add_int(cylinder + 1)
    }
  }

  text
}

// Reads what `write` writes. Returns none unless it names each cylinder once.
pub fn parse(text: Str, cylinder_count: Size) -> Order? {
  var order: Order = [], named = Set<Int>()
  for step in text.split('-') {
    var together = List<Size>()
    for word in step.split('+') {
      number = try word.trim().to_int()
      if not (1 <= number <= cylinder_count) or named.has(number) { return none }
      named.add(number)
      together.push(number - 1)
    }

    order.push(together)
  }

  if named.size == cylinder_count { order } else { none }
}

// The order in which a timing's sparks come, from time 0.
pub fn as_fired(timing: [CycleAngle]) -> Order {
  firing.sparks(timing)
    .chunks_by(spark => spark.time)
    .map(together => together.map(spark => spark.cylinder))
}

// Returns none if asking for this timing's order `as_fired` gets this timing. If that would get an
// equally even one, as it can for a 180° twin, returns the same order begun at a step that does get
// it. The timing has to be one of the most even.
pub fn rotation_needed(tops: [TurnAngle], timing: [CycleAngle]) -> Order? {
  var order = as_fired(timing)
  for steps_moved in 0..order.size {
    if timing_for(tops, order) is some(found) and found == timing {
      return if steps_moved == 0 { none } else { order }
    }

    first = order.remove(0)
    order.push(first)
  }

  panic("a most even timing's order gets it, if it begins just before the longest gap")
}

// Returns the most even timing that fires in this order, or none if the crank doesn't allow it.
pub fn timing_for(tops: [TurnAngle], order: Order) -> Timing? {
  claim if result is some(timing) { is_allowed(tops, timing) }
  claim if result is some(timing) { tops.is_empty() or timing[0] == tops[0] }

  gaps = try gaps_for(tops, order)
  var times = List.filled(tops.size, 0), time = 0
  for at, together in order {
    for cylinder in together { times[cylinder] = time }
    time += gaps[at]
  }

  // The order may begin with any cylinder, but cylinder 1 fires on the first turn.
  List.filled_by(tops.size, cylinder => {
    is_on_second_turn = within_cycle(times[cylinder] - times[0] + tops[0]) >= turn
    tops[cylinder] + if is_on_second_turn { turn } else { 0 }
  })
}

// Returns the wait after each step of the order.
fn gaps_for(tops: [TurnAngle], order: Order) -> List<Int>? {
  var gaps = List<Int>()
  for at, together in order {
    top = tops[together[0]]
    if together.any(cylinder => tops[cylinder] != top) { return none }
    wait = within_turn(tops[order[(at + 1) % order.size][0]] - top)
    gaps.push(if wait == 0 { turn } else { wait })
  }

  if gaps.sum() > cycle { return none }
  if gaps.sum() == turn {
    // The order fits in one turn, so one gap has to be a turn longer. The shortest suffers least.
    // A tie goes to the first, so where the order begins decides it. That's how an `order` line
    // picks between two such timings, and `rotation_needed` relies on it to reach each of them.
    shortest = gaps.find_min_by(gap => gap) else panic("an order has a step")
    gaps[shortest] += turn
  }

  gaps
}
