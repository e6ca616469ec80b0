test "the strip shows each moment's stroke, and no other" (fires_at: CycleAngle, time: CycleAngle) {
  shown = bars(fires_at).filter(bar => bar.from <= time < bar.to).map(bar => bar.stroke)
  expect shown == [strokes.stroke_at(strokes.phase_at(time, fires_at))]
}

test "gaps are labeled where there's room" {
  (drawing, _) = draw([0, 405_000, 406_000], Player { start: 0, loop_seconds: none }, 1000)
  expect drawing.text().contains(">405°<") and drawing.text().contains(">314°<")
  expect not drawing.text().contains(">1°<")
}
