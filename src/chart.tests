import ./models { card }

test "a valve that's just 45° from open is set at a main stop, and a nearer one at its spark" {
  // This intake is open from 315° to 630° after its spark.
  cam = card(45, 90, 0, 0)
  expect stop_for(cam, :intake, 45 * degree) == 0
  expect stop_for(cam, :intake, 45 * degree + 1) == 45 * degree + 1
  expect stop_for(cam, :intake, 90 * degree) == turn
  expect stop_for(cam, :intake, 90 * degree - 1) == 90 * degree - 1
}

test "a tie goes to 0°" {
  cam = card(-20, 70, 0, 0)
  expect stop_for(cam, :intake, each(45, 405) * degree) == 0
  expect stop_for(cam, :intake, 45 * degree + 1) == turn
}
