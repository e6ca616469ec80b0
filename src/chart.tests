import ./models { card }

test "a valve that's just 45° from open is set at a main stop, and a nearer one at its spark" {
  // This intake is open from 315° to 630° after its spark.
  cam = card(45, 90, 0, 0)
  expect stop_for(cam, :intake, 45 * degree) == 0
  expect stop_for(cam, :intake, 45 * degree + 1) == 45 * degree + 1
  expect stop_for(cam, :intake, 90 * degree) == turn
  expect stop_for(cam, :intake, 90 * degree - 1) == 90 * degree - 1
}

test "a tie goes to 0°" {
  cam = card(-20, 70, 0, 0)
  expect stop_for(cam, :intake, each(45, 405) * degree) == 0
  expect stop_for(cam, :intake, 45 * degree + 1) == turn
}

test "a valve that an advance brings within 45° of its spark is set at a bottom" {
  // Unless it's moved, this cam has a valve open just 45° to each side of the spark.
  cam = card(135, 135, 135, 135)
  expect stop_for(cam, :exhaust, 340 * degree) == 340 * degree
  expect stop_for(cam.with_advance(each(0.1, 45)), :exhaust, 340 * degree) == 160 * degree
  expect stop_for(cam, :intake, 380 * degree) == 380 * degree
  expect stop_for(cam.with_advance(each(-0.1, -45)), :intake, 380 * degree) == 560 * degree
}

test "a main stop still comes first, and then the spark for the valve that's moved away from it" {
  cam = card(135, 135, 135, 135).with_advance(45)
  expect stop_for(cam, :exhaust, 90 * degree) == 0
  expect stop_for(cam, :intake, 180 * degree) == 180 * degree
}
