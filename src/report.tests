test "gaps that differ only by rounding are summed up" {
  sevenths: List<TurnAngle> = [0, 51_429, 102_857, 154_286, 205_714, 257_143, 308_571]
  expect summary(firing.most_even(sevenths))
    == "1-3-5-7-2-4-6, almost evenly, every 102.857° to 102.858°"
  expect summary([0, 360_500]) == "1-2, with gaps of 360.5° 359.5°"
}

test "counts the ways to fire, as a power once there are too many to write" {
  (size, expected) = each((1, "no other order."), (40, "549,755,813,888 ways"), (41, "2^40 ways"))
  tops = List.filled<TurnAngle>(size, 0)
  expect others_section(tops, firing.most_even(tops), 0).starts_with("This crank allows {expected}")
}
