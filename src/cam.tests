import ./models { card }

test "each valve is wide open halfway through its own stroke" {
  expect textbook.lift(:exhaust, 270 * degree) == full_lift
    and textbook.lift(:intake, 270 * degree) == 0
  expect textbook.lift(:intake, 450 * degree) == full_lift
    and textbook.lift(:exhaust, 450 * degree) == 0
}

test "a valve opens, is wide open and closes just when the card says" {
  cam = card(28, 72, 78, 30)
  (valve, opens, peaks, closes) =
    each((Valve.intake, 332, 472, 612), (Valve.exhaust, 102, 246, 390))
  expect cam.lift(valve, opens * degree) == 0 and cam.lift(valve, opens * degree + 1) > 0
  expect cam.lift(valve, peaks * degree) == full_lift
  expect cam.lift(valve, closes * degree) == 0 and cam.lift(valve, closes * degree - 1) > 0
}
