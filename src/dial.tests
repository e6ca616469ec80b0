import vectors { vec2 }

test "a pose puts the tip in its place, and turns by at most a right angle" (
  previous: i16,
  x: i8,
  y: i8,
) {
  tip = vec2(F64(x), F64(y))
  pose = pose_near(F64(previous), tip)
  angle = pose.degrees.to_radians()
  expect (vec2(angle.sin(), angle.cos()).scale(pose.length) - tip).length() < 1e-9
  expect (pose.degrees - F64(previous)).abs() <= 90
}

test "a shake that's next to nothing is drawn as next to nothing" {
  dial = Dial {
    title: "",
    unit: "",
    color: "#fff",
    peak: 0.01,
    yardstick: 2000,
    yardstick_label: "",
    spike_width: 90,
  }

  drawing = dial.draw(Player { start: 0, loop_seconds: none }, _ => vec2(0.0, 0.01))
  expect drawing.text().contains("<g transform='scale(0)'><use class='arrow'")
}

test "only a sharp spike gets more key frames" {
  expect [200.0, 12, 11, 0.4, 0].map(width => rhythm_for(width).step) == [2000, 2000, 1000, 50, 10]
}
