import ./models { DrawnCrank, all_timings, in_degrees, order_of, tops_of, variance_of_gaps }

test "every order that the crank allows is found, at its most even" (crank: DrawnCrank) {
  tops = tops_of(crank)
  for timing in all_timings(tops) {
    found = timing_for(tops, order_of(timing)) else panic("the order was refused")
    expect order_of(found) == order_of(timing)
    expect variance_of_gaps(found) <= variance_of_gaps(timing)
  }
}

test "where an order begins decides between a 180° twin's two timings" {
  tops = in_degrees([0, 180])
  expect timing_for(tops, [[0], [1]]) == [0, 540_000]
  expect timing_for(tops, [[1], [0]]) == [0, 180_000]
  expect rotation_needed(tops, [0, 540_000]) is none
  expect rotation_needed(tops, [0, 180_000]) == [[1], [0]]
}
