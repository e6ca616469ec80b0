// Decides the engine's timing. Many cranks have several equally even orders, so a description may
// name the one that it wants, but it can't have a less even one.
import ./engine { Engine }
import ./firing { Timing, is_allowed, squared_gaps }
import ./firing_order

pub type Refusal = impossible(best: Timing) | less_even(asked: Timing, best: Timing)

pub fn choose(engine: Engine) -> Timing {
  claim if engine.order is none { succeeds }
  claim if succeeds { is_allowed(engine.tops(), result) }
  claim if succeeds { result[0] == 0 }  // Times are counted from cylinder 1's spark.
  claim if succeeds {
    every other: Timing {
      if is_allowed(engine.tops(), other) {
        squared_gaps(result.sorted()) <= squared_gaps(other.sorted())
      }
    }
  }

  tops = engine.tops()
  best = firing.most_even(tops)
  order = engine.order else return best
  asked = firing_order.timing_for(tops, order) else fail Refusal.impossible(best)
  if firing.unevenness(asked) > firing.unevenness(best) { fail Refusal.less_even(asked, best) }
  asked
}
