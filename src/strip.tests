test "the strip shows each moment's stroke, and no other" (fires_at: CycleAngle, time: CycleAngle) {
  shown = bars(fires_at).filter(bar => bar.from <= time < bar.to).map(bar => bar.stroke)
  expect shown == [strokes.stroke_at(strokes.phase_at(time, fires_at))]
}

test "a valve's bar covers just its opening" (
  cam: Cam,
  valve: Valve,
  fires_at: CycleAngle,
  time: CycleAngle,
) {
  bar = pieces(fires_at + cam.opens_at(valve), cam.duration(valve))
  is_open = cam.opens_at(valve) <= strokes.phase_at(time, fires_at) < cam.closes_at(valve)
  expect bar.count(((from, to)) => from <= time < to) == if is_open { 1 } else { 0 }
}

test "gaps are labeled where there's room" {
  (drawing, _) = draw([0, 405_000, 406_000], none, Player { start: 0, loop_seconds: none }, 1000)
  expect drawing.text().contains(">405°<") and drawing.text().contains(">314°<")
  expect not drawing.text().contains(">1°<")
}
