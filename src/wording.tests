import ./angles { TurnAngle }

test "gaps that differ only by rounding are summed up" {
  sevenths: List<TurnAngle> = [0, 51_429, 102_857, 154_286, 205_714, 257_143, 308_571]
  expect summary(firing.most_even(sevenths))
    == "1-3-5-7-2-4-6, almost evenly, every 102.857° to 102.858°"
  expect summary([0, 360_500]) == "1-2, with gaps of 360.5° 359.5°"
}
