// Decides the engine's timing. Many cranks have several equally even orders, so a description may
// name the one that it wants, but it can't have a less even one.
import ./angles { CycleAngle, TurnAngle, cycle, turn, within_cycle, within_turn }
import ./engine { Engine, Order }
import ./firing { Timing, is_allowed, squared_gaps }

pub type Refusal = impossible(best: Timing) | less_even(asked: Timing, best: Timing)

pub fn choose(engine: Engine) -> Timing {
  claim if engine.order is none { succeeds }
  claim if succeeds { is_allowed(engine.tops(), result) }
  claim if succeeds { result[0] == 0 }  // Times are counted from cylinder 1's spark.
  claim if succeeds {
    every other: Timing {
      if is_allowed(engine.tops(), other) {
        squared_gaps(result.sorted()) <= squared_gaps(other.sorted())
      }
    }
  }

  tops = engine.tops()
  best = firing.most_even(tops)
  order = engine.order else return best
  asked = timing_for(tops, order) else fail Refusal.impossible(best)
  if firing.unevenness(asked) > firing.unevenness(best) { fail Refusal.less_even(asked, best) }
  asked
}

// Returns an order that gets this timing, which has to be one of the most even. If two of those
// fire in the same order, as a 180° twin's do, where the order begins decides between them.
pub fn order_for(tops: [TurnAngle], timing: [CycleAngle]) -> Order {
  var order = firing.order_of(timing)
  for _ in 0..order.size {
    if timing_for(tops, order) is some(found) and found == timing { return order }
    first = order.remove(0)
    order.push(first)
  }

  panic("a most even timing's order gets it, if it begins just before the longest gap")
}

// Returns the most even timing that fires in this order, or none if the crank doesn't allow it.
fn timing_for(tops: [TurnAngle], order: Order) -> Timing? {
  claim if result is some(timing) { is_allowed(tops, timing) }
  claim if result is some(timing) { tops.is_empty() or timing[0] == tops[0] }

  gaps = try gaps_for(tops, order)
  var times = List.filled(tops.size, 0), time = 0
  for at, together in order {
    for cylinder in together { times[cylinder] = time }
    time += gaps[at]
  }

  // The order may begin with any cylinder, but cylinder 1 fires on the first turn.
  List.filled_by(tops.size, cylinder => {
    is_on_second_turn = within_cycle(times[cylinder] - times[0] + tops[0]) >= turn
    tops[cylinder] + if is_on_second_turn { turn } else { 0 }
  })
}

// Returns the wait after each step of the order.
fn gaps_for(tops: [TurnAngle], order: Order) -> List<Int>? {
  var gaps = List<Int>()
  for at, together in order {
    top = tops[together[0]]
    if together.any(cylinder => tops[cylinder] != top) { return none }
    wait = within_turn(tops[order[(at + 1) % order.size][0]] - top)
    gaps.push(if wait == 0 { turn } else { wait })
  }

  if gaps.sum() > cycle { return none }
  if gaps.sum() == turn {
    // The order fits in one turn, so one gap has to be a turn longer. The shortest suffers least.
    shortest = gaps.find_min_by(gap => gap) else panic("an order has a step")
    gaps[shortest] += turn
  }

  gaps
}
