import ./angles { Degrees }
import ./engines { CylinderLine, engine_with }
import ./firing_order { Order }
import ./models { all_timings, in_degrees, order_of, variance_of_gaps }

fn inline(cranks: [Degrees], order: Str) -> Engine {
  engine_with(cranks.map(crank => CylinderLine { crank }), settings: "order {order}")
}

test "uses the order that's asked for, wherever it begins" {
  order = each("1-3-4-2", "4-2-1-3")
  expect choose(inline([0, 180, 180, 0], order)) == [0, 540_000, 180_000, 360_000]
}

test "refuses an order that the crank doesn't allow" {
  order = each("1-4-2-3", "1+2-3+4")
  expect choose(inline([0, 180, 180, 0], order)) fails :impossible(_)
  expect choose(inline([0, 120, 240, 240, 120, 0], "1-2-3-4-5-6")) fails :impossible(_)
}

test "refuses an order that's less even than the best" {
  expect choose(inline([0, 180, 180, 0], "1+4-2+3")) fails :less_even(_, _)
  expect choose(inline([0, 0], "1+2")) fails :less_even(_, _)
}

// Where a cylinder goes in a drawn order, and whether it fires along with the one before it.
data Entry { quarter: Quarter, rank: u8, is_joined: Bool }
type Quarter = Int where 0 <= it < 4
type Entries = List<Entry> where 1 <= it.size <= 6

// An order is the same wherever it begins, and however a step lists its cylinders.
fn is_same_order(one: Order, other: Order) -> Bool {
  one.size == other.size and List.filled_by(one.size, shift => shift).any(shift => {
    List.filled_by(one.size, at => one[(at + shift) % one.size].sorted())
      == other.map(step => step.sorted())
  })
}

test "any order is used if it's among the most even, and else refused for the right reason" (
  entries: Entries,
) {
  var order: Order = []
  for cylinder in List.filled_by<Size>(entries.size, at => at).sorted_by(at => entries[at].rank) {
    if order.is_empty() or not entries[cylinder].is_joined { order.push([]) }
    order[order.size - 1].push(cylinder)
  }

  text = order.map(step => step.map(cylinder => "{cylinder + 1}").join("+")).join("-")
  motor = inline(entries.map(entry => Degrees(entry.quarter * 90)), text)
  tops = in_degrees(entries.map(entry => (entries[0].quarter - entry.quarter).floor_mod(4) * 90))
  timings = all_timings(tops)
  best = timings.map(timing => variance_of_gaps(timing)).min()
  fitting = timings.filter(timing => is_same_order(order_of(timing), order))
  if fitting.is_empty() {
    expect choose(motor) fails :impossible(_)
  } else if fitting.any(timing => variance_of_gaps(timing) == best) {
    expect fitting.has(choose(motor)) and variance_of_gaps(choose(motor)) == best
  } else {
    expect choose(motor) fails :less_even(_, _)
  }
}

test "an order that's only a hair less even is refused" {
  cranks: List<Degrees> = [0, 120, 240, 240.001, 120.001, 0.002]
  expect choose(inline(cranks, "1-3-5-6-4-2")) succeeds
  expect choose(inline(cranks, "1-4-5-6-3-2")) fails :less_even(_, _)
}
