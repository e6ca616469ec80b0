test "the strokes follow the spark in the textbook's order" {
  strokes = [100, 280, 460, 640].map(time => stroke_at(phase_at(time * degree, 400 * degree)))
  expect strokes == [:draw_in, :squeeze, :burn, :expel]
}
