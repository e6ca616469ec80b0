import ./models { card }

test "each valve is wide open halfway through its own stroke" {
  expect textbook.lift(:exhaust, 270 * degree) == full_lift
    and textbook.lift(:intake, 270 * degree) == 0
  expect textbook.lift(:intake, 450 * degree) == full_lift
    and textbook.lift(:exhaust, 450 * degree) == 0
}

test "a valve opens, is wide open and closes just when the card says" {
  cam = card(28, 72, 78, 30)
  (valve, opens, peaks, closes) =
    each((Valve.intake, 332, 472, 612), (Valve.exhaust, 102, 246, 390))
  expect cam.lift(valve, opens * degree) == 0 and cam.lift(valve, opens * degree + 1) > 0
  expect cam.lift(valve, peaks * degree) == full_lift
  expect cam.lift(valve, closes * degree) == 0 and cam.lift(valve, closes * degree - 1) > 0
}

test "an advance makes every opening and closing earlier, and a negative one makes them later" {
  (advance, expected) = each(
    (Advance(4), [328_000, 608_000, 98_000, 386_000]),
    (Advance(-18.5), [350_500, 630_500, 120_500, 408_500]),
  )
  cam = card(28, 72, 78, 30).with_advance(advance)
  expect Valve.all.flat_map(valve => [cam.opens_at(valve), cam.closes_at(valve)]) == expected
}

test "a valve may be moved right up to the spark, but not across it" {
  cam = card(135, 135, 135, 135)
  expect cam.with_advance(45).opens_at(:exhaust) == 0
  expect cam.with_advance(-45).closes_at(:intake) == cycle
  expect cam.with_advance(each(45, -45)).lift(each(Valve.all), 0) == 0
  expect cam.with_advance(each(45.1, 60)) fails OpenAtSpark { valve: :exhaust }
  expect cam.with_advance(each(-45.1, -60)) fails OpenAtSpark { valve: :intake }
}
