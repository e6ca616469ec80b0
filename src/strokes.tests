test "the strokes follow the spark in the textbook's order" {
  strokes = [100, 280, 460, 640].map(time => stroke_at(phase_at(time * degree, 400 * degree)))
  expect strokes == [:draw_in, :squeeze, :burn, :expel]
}

test "each valve is wide open halfway through its own stroke" {
  expect lift(:exhaust, 270 * degree) == full_lift and lift(:intake, 270 * degree) == 0
  expect lift(:intake, 450 * degree) == full_lift and lift(:exhaust, 450 * degree) == 0
}
