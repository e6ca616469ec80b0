import ./description
import ./models { DrawnCrank, all_timings, in_degrees, tops_of, variance_of_gaps }

fn inline(cranks: [Int], order: Str) -> Engine {
  cylinders = cranks.map(crank => "cylinder angle=0 crank={crank} rod=150").join("\n")
  description.parse("stroke 80\norder {order}\n{cylinders}")
}

fn order_of(timing: Timing) -> Order {
  firing.sparks(timing)
    .chunks_by(spark => spark.time)
    .map(sparks => sparks.map(spark => spark.cylinder))
}

test "uses the order that's asked for, wherever it begins" {
  order = each("1-3-4-2", "4-2-1-3")
  expect choose(inline([0, 180, 180, 0], order)) == [0, 540_000, 180_000, 360_000]
}

test "refuses an order that the crank doesn't allow" {
  order = each("1-4-2-3", "1+2-3+4")
  expect choose(inline([0, 180, 180, 0], order)) fails :impossible(_)
  expect choose(inline([0, 120, 240, 240, 120, 0], "1-2-3-4-5-6")) fails :impossible(_)
}

test "refuses an order that's less even than the best" {
  expect choose(inline([0, 180, 180, 0], "1+4-2+3")) fails :less_even(_, _)
  expect choose(inline([0, 0], "1+2")) fails :less_even(_, _)
}

test "every order that the crank allows is found, at its most even" (crank: DrawnCrank) {
  tops = tops_of(crank)
  for timing in all_timings(tops) {
    found = timing_for(tops, order_of(timing)) else panic("the order was refused")
    expect order_of(found) == order_of(timing)
    expect variance_of_gaps(found) <= variance_of_gaps(timing)
  }
}
