import ./firing_order
import ./models { DrawnCrank, all_timings, in_degrees, tops_of, variance_of_gaps }

type Wanted = Int where 1 <= it <= 300

test "lists the same timings as trying them all" (crank: DrawnCrank, wanted: Wanted) {
  tops = tops_of(crank)
  timings = all_timings(tops)
  listed = most_even_first(tops, wanted)
  expect listed.all(timing => timings.has(timing))
  expect Set.of(listed).size == listed.size
  expect listed.map(timing => variance_of_gaps(timing))
    == timings.map(timing => variance_of_gaps(timing)).sorted().first_items(wanted)
}

test "an inline six has its four even orders first" {
  listed = most_even_first(in_degrees([0, 120, 240, 240, 120, 0]), 4)
  expect listed.map(timing => firing_order.write(firing_order.as_fired(timing))).sorted()
    == ["1-2-3-6-5-4", "1-2-4-6-5-3", "1-5-3-6-2-4", "1-5-4-6-2-3"]
}

test "a crank with far too many timings to try" {
  count = each(200, 201)
  spacing = each(0, 1777)
  tops = List.filled_by<TurnAngle>(count, cylinder => cylinder * spacing)
  listed = most_even_first(tops, 10).map(timing => variance_of_gaps(timing))
  expect listed.size == 10 and listed.is_sorted()
  expect listed[0] == variance_of_gaps(firing.most_even(tops))
}
