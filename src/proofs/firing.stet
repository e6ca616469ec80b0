// Why `most_even` can't be beaten.
//
// Sweep through the lineup, and keep the latest spark on each turn. Every timing's squared gaps add
// up to a part that only depends on the crank, plus an extra for each skip. That extra is at least
// the skip's cost, and equals it if the skip is alone. An even lineup needs at least one skip.
//
// Throughout, `tops` is sorted, and `times` has the cylinders' sparks in that same order.
part of firing

spec fn is_ascending(xs: [Int]) -> Bool {
  every at in 1..xs.size { xs[at - 1] <= xs[at] }
}

spec fn is_lined_up(tops: [Int], times: [Int]) -> Bool {
  tops.size >= 2
    and is_allowed(tops, times)
    and (every at in 0..tops.size { 0 <= tops[at] < turn })
    and is_ascending(tops)
}

// The lineup goes on in both directions, a turn apart for each lap, and so with the turns swapped.
spec fn top_at(tops: [Int], place: Int) -> Int {
  if place < 0 {
    (tops.get(place + tops.size) else 0) - turn
  } else if place >= tops.size {
    (tops.get(place - tops.size) else 0) + turn
  } else {
    tops[place]
  }
}

spec fn is_late(times: [Int], place: Int) -> Bool {
  if place < 0 {
    (times.get(place + times.size) else 0) < turn
  } else {
    (times.get(place) else 0) >= turn
  }
}

spec fn skips(times: [Int], place: Int) -> Bool {
  is_late(times, place) == is_late(times, place - 1)
}

spec fn cost_at(tops: [Int], place: Int) -> Int {
  (top_at(tops, place - 1) - top_at(tops, place - 2))
    * (top_at(tops, place + 1) - top_at(tops, place))
}

// The sparks on each turn, among the first `count` of the lineup.
spec fn early(times: [Int], count: Int) -> [Int] {
  if count <= 0 or count > times.size { return [] }
  before = early(times, count - 1)
  if times[count - 1] < turn { before + [times[count - 1]] } else { before }
}

spec fn late(times: [Int], count: Int) -> [Int] {
  if count <= 0 or count > times.size { return [] }
  before = late(times, count - 1)
  if times[count - 1] >= turn { before + [times[count - 1]] } else { before }
}

spec fn in_order(times: [Int]) -> [Int] { early(times, times.size) + late(times, times.size) }

// The last spark before each turn begins.
spec fn before_early(times: [Int]) -> Int { last_or(in_order(times), 0) - cycle }
spec fn before_late(times: [Int]) -> Int { last_or(early(times, times.size), before_early(times)) }

// The latest spark on each turn when the sweep reaches a place, measured from that turn's start.
spec fn latest(times: [Int], place: Int, on_late: Bool) -> Int {
  if on_late {
    last_or(late(times, place), before_late(times)) - turn
  } else {
    last_or(early(times, place), before_early(times))
  }
}

spec fn newer(times: [Int], place: Int) -> Int { latest(times, place, is_late(times, place - 1)) }

spec fn older(times: [Int], place: Int) -> Int {
  latest(times, place, not is_late(times, place - 1))
}

spec fn swept(times: [Int], place: Int) -> Int {
  squared_steps(before_early(times), early(times, place))
    + squared_steps(before_late(times), late(times, place))
}

// What the skips so far will add to the gap that's still open on the other turn.
spec fn owed(tops: [Int], times: [Int], place: Int) -> Int {
  square(top_at(tops, place) - older(times, place))
    - square(top_at(tops, place) - top_at(tops, place - 2))
}

spec fn unavoidable(tops: [Int], count: Int) -> Int {
  if count <= 0 { return 0 }
  unavoidable(tops, count - 1) + square(top_at(tops, count - 1) - top_at(tops, count - 3))
}

spec fn extra(tops: [Int], times: [Int], place: Int) -> Int {
  if not skips(times, place) { return 0 }
  (top_at(tops, place - 1) - older(times, place)) * (top_at(tops, place + 1) - top_at(tops, place))
}

spec fn extras(tops: [Int], times: [Int], count: Int) -> Int {
  if count <= 0 {
    0
  } else {
    extras(tops, times, count - 1) + extra(tops, times, count - 1)
  }
}

proof fn turns_are_sorted(tops: [Int], times: [Int], count: Int) {
  require is_lined_up(tops, times), 0 <= count <= times.size
  claim early(times, count).size + late(times, count).size == count
  claim every time in early(times, count) { 0 <= time <= top_at(tops, count - 1) }
  claim every time in late(times, count) { turn <= time <= top_at(tops, count - 1) + turn }
  claim is_ascending(early(times, count)) and is_ascending(late(times, count))

  if count > 0 { turns_are_sorted(tops, times, count - 1) }
}

proof fn turns_have_every_spark(times: [Int], count: Int) {
  require 0 <= count <= times.size
  claim is_permutation(early(times, count) + late(times, count), times[..count])

  if count > 0 { turns_have_every_spark(times, count - 1) }
}

proof fn steps_join(start: Int, first: [Int], second: [Int]) {
  claim squared_steps(start, first + second)
    == squared_steps(start, first) + squared_steps(last_or(first, start), second)

  if second.size > 0 { steps_join(start, first, second[..second.size - 1]) }
}

// The sweep ends as it began, a lap later.
proof fn sweep_closes(tops: [Int], times: [Int]) {
  require is_lined_up(tops, times)
  claim newer(times, times.size) == newer(times, 0) + turn
  claim older(times, times.size) == older(times, 0) + turn
}

proof fn one_place_on(tops: [Int], times: [Int], place: Int) {
  require is_lined_up(tops, times), 0 <= place < times.size
  claim newer(times, place + 1) == tops[place]
  claim older(times, place + 1)
    == if skips(times, place) { older(times, place) } else { newer(times, place) }
  claim swept(times, place + 1)
    == swept(times, place) + square(
      tops[place] - if skips(times, place) { newer(times, place) } else { older(times, place) }
    )
}

proof fn latest_is_behind(tops: [Int], times: [Int], place: Int) {
  require is_lined_up(tops, times), 1 <= place <= times.size
  claim older(times, place) <= tops[place - 1]
}

proof fn state_at(tops: [Int], times: [Int], place: Int) {
  require is_lined_up(tops, times), 0 <= place < times.size
  claim newer(times, place) == top_at(tops, place - 1)
  claim older(times, place) <= top_at(tops, place - 2)
  claim if not skips(times, place - 1) { older(times, place) == top_at(tops, place - 2) }

  if place == 0 {
    sweep_closes(tops, times)  // What's known at the end of the sweep holds at its start.
    latest_is_behind(tops, times, times.size - 1)
  } else {
    state_at(tops, times, place - 1)
  }
}

proof fn sweep_step(tops: [Int], times: [Int], place: Int) {
  require is_lined_up(tops, times), 0 <= place < times.size
  claim swept(times, place + 1) + owed(tops, times, place + 1)
    == swept(times, place)
      + owed(tops, times, place)
      + square(top_at(tops, place) - top_at(tops, place - 2))
      + 2 * extra(tops, times, place)

  state_at(tops, times, place)
  one_place_on(tops, times, place)
}

proof fn sweep(tops: [Int], times: [Int], count: Int) {
  require is_lined_up(tops, times), 0 <= count <= times.size
  claim swept(times, count) + owed(tops, times, count)
    == owed(tops, times, 0) + unavoidable(tops, count) + 2 * extras(tops, times, count)

  if count > 0 {
    sweep(tops, times, count - 1)
    sweep_step(tops, times, count - 1)
  }
}

proof fn total_of(tops: [Int], times: [Int]) {
  require is_lined_up(tops, times)
  claim squared_gaps(in_order(times))
    == unavoidable(tops, tops.size) + 2 * extras(tops, times, tops.size)

  sweep(tops, times, times.size)
  sweep_closes(tops, times)
  steps_join(before_early(times), early(times, times.size), late(times, times.size))
}

proof fn extra_is_at_least_cost(tops: [Int], times: [Int], place: Int) {
  require is_lined_up(tops, times), 0 <= place < times.size
  claim extra(tops, times, place) >= 0
  claim if skips(times, place) { extra(tops, times, place) >= cost_at(tops, place) }

  state_at(tops, times, place)
}

// Either the turns have alternated so far, or a skip has been paid for.
proof fn alternates_or_pays(tops: [Int], times: [Int], least: Int, count: Int) {
  require is_lined_up(tops, times), 0 <= count <= times.size
  require every place in 0..tops.size { least <= cost_at(tops, place) }
  claim extras(tops, times, count) >= 0
  claim extras(tops, times, count) >= least
    or (is_late(times, count - 1) == is_late(times, -1)) == (count % 2 == 0)

  if count > 0 {
    alternates_or_pays(tops, times, least, count - 1)
    extra_is_at_least_cost(tops, times, count - 1)
  }
}

spec fn follows_plan(times: [Int], skip: Int) -> Bool {
  every place in 0..times.size {
    (times[place] >= turn) == ((place % 2 == 1) != (0 < skip <= place))
  }
}

spec fn is_best_skip(tops: [Int], skip: Int) -> Bool {
  if tops.size % 2 == 1 { return skip == 0 }
  0 <= skip < tops.size
    and every place in 0..tops.size { cost_at(tops, skip) <= cost_at(tops, place) }
}

proof fn plan_pays_once(tops: [Int], times: [Int], skip: Int, count: Int) {
  require is_lined_up(tops, times), follows_plan(times, skip), is_best_skip(tops, skip)
  require 0 <= count <= times.size
  claim extras(tops, times, count)
    == if tops.size % 2 == 0 and skip < count { cost_at(tops, skip) } else { 0 }

  if count > 0 {
    plan_pays_once(tops, times, skip, count - 1)
    state_at(tops, times, count - 1)
  }
}

proof fn plan_is_best(tops: [Int], planned: [Int], skip: Int, other: [Int]) {
  require is_lined_up(tops, planned), follows_plan(planned, skip), is_best_skip(tops, skip)
  require is_lined_up(tops, other)
  claim squared_gaps(in_order(planned)) <= squared_gaps(in_order(other))

  total_of(tops, planned)
  total_of(tops, other)  // So the two only differ in their extras.
  plan_pays_once(tops, planned, skip, tops.size)
  if tops.size % 2 == 0 {
    alternates_or_pays(tops, other, cost_at(tops, skip), tops.size)
  } else {
    extras_are_not_negative(tops, other, tops.size)
  }
}

proof fn extras_are_not_negative(tops: [Int], times: [Int], count: Int) {
  require is_lined_up(tops, times), 0 <= count <= times.size
  claim extras(tops, times, count) >= 0

  if count > 0 {
    extras_are_not_negative(tops, times, count - 1)
    extra_is_at_least_cost(tops, times, count - 1)
  }
}

// Taking the first turn's sparks and then the second's is the same as sorting them.
proof fn in_order_sorts(tops: [Int], times: [Int], sorted: [Int]) {
  require is_lined_up(tops, times), is_permutation(sorted, times), is_ascending(sorted)
  claim sorted == in_order(times)

  turns_are_sorted(tops, times, times.size)
  turns_have_every_spark(times, times.size)
  permutation_sorted(sorted, in_order(times), (a, b) => a < b)
}

spec fn pick(values: [Int], lineup: [Int]) -> [Int] { lineup.map(at => values.get(at) else 0) }

proof fn lines_up(tops: [Int], lineup: [Int], timing: [Int], sorted: [Int]) {
  require tops.size >= 2, every top in tops { 0 <= top < turn }
  require is_permutation(lineup, range_list(0, tops.size)), is_ascending(pick(tops, lineup))
  require is_allowed(tops, timing), is_permutation(sorted, timing), is_ascending(sorted)
  claim is_lined_up(pick(tops, lineup), pick(timing, lineup))
  claim sorted == in_order(pick(timing, lineup))

  in_order_sorts(pick(tops, lineup), pick(timing, lineup), sorted)
}

proof fn beats(
  tops: [Int],
  lineup: [Int],
  skip: Int,
  chosen: [Int],
  chosen_sorted: [Int],
  other: [Int],
  other_sorted: [Int],
) {
  require tops.size >= 1, every top in tops { 0 <= top < turn }
  require is_permutation(lineup, range_list(0, tops.size)), is_ascending(pick(tops, lineup))
  require is_best_skip(pick(tops, lineup), skip), follows_plan(pick(chosen, lineup), skip)
  require is_allowed(tops, chosen),
    is_permutation(chosen_sorted, chosen),
    is_ascending(chosen_sorted)
  require is_allowed(tops, other), is_permutation(other_sorted, other), is_ascending(other_sorted)
  claim squared_gaps(chosen_sorted) <= squared_gaps(other_sorted)

  if tops.size >= 2 {
    lines_up(tops, lineup, chosen, chosen_sorted)
    lines_up(tops, lineup, other, other_sorted)
    plan_is_best(pick(tops, lineup), pick(chosen, lineup), skip, pick(other, lineup))
  }
}

// The code adds up the gap after each spark, and `squared_gaps` the gap before it.
proof fn gaps_add_up(times: [Int], gaps: [Int], count: Int) {
  require are_gaps_of(times, gaps), 0 <= count <= times.size
  claim if count > 0 {
    squared_steps(last_or(times, 0) - cycle, times[..count])
      == gaps[..count - 1].sum(gap => gap * gap) + square(gaps[gaps.size - 1])
  }

  claim if count == times.size { squared_gaps(times) == gaps.sum(gap => gap * gap) }

  if count > 0 { gaps_add_up(times, gaps, count - 1) }
}
