import ./firing_order
import ./models { DrawnCrank, all_timings, in_degrees, tops_of, variance_of_gaps }

fn best_order(tops: [Int]) -> Text {
  firing_order.write(firing_order.as_fired(most_even(in_degrees(tops))))
}

fn best_gaps(tops: [Int]) -> List<Int> { gaps(most_even(in_degrees(tops))).map(gap => gap / 1000) }

test "well-known engines get their well-known gaps" {
  expect best_gaps([0]) == [720]
  expect best_gaps([0, 0]) == [360, 360]
  expect best_gaps([0, 45]) == [405, 315]
  expect best_gaps([0, 270]) == [270, 450]
  expect best_gaps([0, 180, 180, 0]) == [180, 180, 180, 180]
  expect best_gaps([0, 90, 270, 180]).sorted() == [90, 180, 180, 270]
  expect best_gaps([0, 120, 240, 240, 120, 0]) == [120, 120, 120, 120, 120, 120]
}

test "a radial fires every other cylinder" {
  expect best_order([0, 40, 80, 120, 160, 200, 240, 280, 320]) == "1-3-5-7-9-2-4-6-8"
}

test "pistons that all move together are shared equally between the turns" {
  expect best_order([0, 0, 0, 0]) == "1+3-2+4"
}

test "no timing is more even than the chosen one" (crank: DrawnCrank) {
  tops = tops_of(crank)
  chosen = most_even(tops)
  timings = all_timings(tops)
  expect timings.has(chosen)
  expect timings.map(timing => variance_of_gaps(timing)).min() == variance_of_gaps(chosen)
}

test "every cylinder has one spark, and the gaps fill two turns" (crank: DrawnCrank) {
  timing = most_even(tops_of(crank))
  for cylinder in 0..timing.size {
    expect sparks(timing).count(spark => spark.cylinder == cylinder) == 1
  }

  expect gaps(timing).sum() == 720_000
}
