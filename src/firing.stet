// Chooses the turn on which each cylinder fires.
//
// A piston is at its top twice in a cycle, and the cylinder may fire at either, so n cylinders have
// 2^n timings. There's no need to search them. Line the cylinders up by when they reach the top,
// and hand out the two turns alternately. With an odd number, that comes out even all the way
// around, and can't be beaten. With an even number, the alternation has to skip once, so that two
// in a row fire on the same turn, and the best timing has that *skip* where it costs least.
part proofs/firing

import ./angles { CycleAngle, TurnAngle, cycle, turn }

// When each cylinder fires, by its index.
pub type Timing = List<CycleAngle>

pub data Spark { cylinder: Size, time: CycleAngle }

// Whether every cylinder fires at one of its piston's two tops.
pub spec fn is_allowed(tops: [Int], timing: [Int]) -> Bool {
  timing.size == tops.size
    and every at in 0..tops.size { timing[at] == tops[at] or timing[at] == tops[at] + turn }
}

// The sum of the squared gaps between sparks, including the gap from one cycle into the next.
pub spec fn squared_gaps(sorted_times: [Int]) -> Int {
  squared_steps(last_or(sorted_times, 0) - cycle, sorted_times)
}

pub spec fn squared_steps(start: Int, times: [Int]) -> Int {
  last = times.last() else return 0
  before = times[..times.size - 1]
  squared_steps(start, before) + square(last - last_or(before, start))
}

pub spec fn are_gaps_of(times: [Int], gaps: [Int]) -> Bool {
  gaps.size == times.size and every at in 0..times.size {
    times[at] + gaps[at] == if at + 1 < times.size { times[at + 1] } else { times[0] + cycle }
  }
}

pub spec fn last_or(times: [Int], other: Int) -> Int { times.last() else other }
pub spec fn square(x: Int) -> Int { x * x }

// Returns the most even timing for pistons that reach the top at these times.
pub fn most_even(tops: [TurnAngle]) -> Timing {
  require tops.size >= 1
  claim is_allowed(tops, result)
  claim if tops[0] == 0 { result[0] == 0 }
  claim every other: Timing {
    if is_allowed(tops, other) {
      squared_gaps(result.sorted()) <= squared_gaps(other.sorted())
    }
  }

  lineup = line_up(tops)
  skip = if tops.size % 2 == 0 { cheapest_skip(lineup.map(cylinder => tops[cylinder])) } else { 0 }
  timing = hand_out_turns(tops, lineup, skip)
  prove pick(tops, lineup) == lineup.map(cylinder => tops[cylinder])
  prove every other: Timing {
    if is_allowed(tops, other) {
      squared_gaps(timing.sorted()) <= squared_gaps(other.sorted())
    }
  } by {
    beats(tops, lineup, skip, timing, timing.sorted(), other, other.sorted())
  }

  timing
}

fn hand_out_turns(tops: [TurnAngle], lineup: [Size], skip: Size) -> Timing {
  proved require is_permutation(lineup, range_list(0, tops.size))
  claim is_allowed(tops, result)
  claim follows_plan(lineup.map(cylinder => result[cylinder]), skip)

  var timing: Timing = tops.map(top => top)
  for place, cylinder in lineup {
    timing[cylinder] = tops[cylinder] + if is_on_second_turn(place, skip) { turn } else { 0 }
  }

  timing
}

// Returns the cylinders in the order in which they reach the top.
pub fn line_up(tops: [TurnAngle]) -> List<Size> {
  claim is_permutation(result, range_list(0, tops.size))
  claim is_ascending(result.map(cylinder => tops[cylinder]))
  claim if tops.first() == 0 { result[0] == 0 }

  List.filled_by<Size>(tops.size, cylinder => cylinder).sorted_by(cylinder => tops[cylinder])
}

// The cylinder at place `skip` fires on the same turn as the one before it. A skip at place 0 falls
// where the lineup wraps around, so within the lineup the turns just alternate.
fn is_on_second_turn(place: Size, skip: Size) -> Bool { (place % 2 == 1) != (0 < skip <= place) }

// Of two skips that cost the same, the better one leaves more room between its two sparks.
fn cheapest_skip(sorted_tops: [TurnAngle]) -> Size {
  require sorted_tops.size >= 2
  claim result < sorted_tops.size
  claim every place in 0..sorted_tops.size {
    cost_at(sorted_tops, result) <= cost_at(sorted_tops, place)
  }

  var best: Size = 0
  for place in 1..sorted_tops.size {
    cost = skip_cost(sorted_tops, place)
    best_cost = skip_cost(sorted_tops, best)
    has_more_room = step_to(sorted_tops, place) > step_to(sorted_tops, best)
    if cost < best_cost or (cost == best_cost and has_more_room) { best = place }
  }

  best
}

// Half of what a lone skip adds to the sum of the squared gaps.
fn skip_cost(sorted_tops: [TurnAngle], place: Size) -> Int {
  require sorted_tops.size >= 2, place < sorted_tops.size
  claim result == cost_at(sorted_tops, place)

  step_to(sorted_tops, place - 1) * step_to(sorted_tops, place + 1)
}

// How far the crank turns from the top before this place in the lineup to the one at it. The place
// may be up to one lap outside the lineup.
pub fn step_to(sorted_tops: [TurnAngle], place: Int) -> Int {
  require -sorted_tops.size <= place < 2 * sorted_tops.size

  count = sorted_tops.size
  at = if place < 0 { place + count } else if place >= count { place - count } else { place }
  previous = if at == 0 { sorted_tops[count - 1] - turn } else { sorted_tops[at - 1] }
  sorted_tops[at] - previous
}

// Returns the sparks in the order in which they happen.
pub fn sparks(timing: [CycleAngle]) -> List<Spark> {
  // Every cylinder has exactly one spark, at its own time.
  claim is_permutation(result.map(spark => spark.cylinder), range_list(0, timing.size))
  claim every spark in result { spark.time == timing[spark.cylinder] }
  claim every at in 1..result.size { result[at - 1].time <= result[at].time }

  List
    .filled_by(timing.size, cylinder => Spark { cylinder, time: timing[cylinder] })
    .sorted_by(spark => spark.time)
}

// Returns the wait after each spark, in the order in which they happen.
pub fn gaps(timing: [CycleAngle]) -> List<Int> {
  claim are_gaps_of(timing.sorted(), result)

  times = timing.sorted()
  List.filled_by(times.size, at => {
    next = if at + 1 < times.size { times[at + 1] } else { times[0] + cycle }
    next - times[at]
  })
}

// The gaps always add up to a cycle, so the sum of their squares is least when they're most alike.
pub fn unevenness(timing: [CycleAngle]) -> Int {
  claim result == squared_gaps(timing.sorted())

  proof gaps_add_up(timing.sorted(), gaps(timing), timing.size)
  gaps(timing).sum(gap => gap * gap)
}
