import ./firing

test "any engine can be drawn, at any speed" (engine: Engine, start: CycleAngle, seconds: u8?) {
  player = Player { start, loop_seconds: seconds.map(whole => F64(whole) + 0.001) }
  svg = draw(engine, firing.most_even(engine.tops()), player)
  expect svg.ends_with("</svg>\n") and svg.count("class='arrow'") == 2
  expect svg.contains(">Valve timing<") == (engine.cam is not none)
  expect svg.contains(">Cam ") == (engine.cam is some(cam) and cam.advance != 0)
  expect svg.contains("<animate") == (seconds is not none)
}
