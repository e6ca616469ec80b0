const spin = Rhythm { from: 90_000, period: 360_000, step: 180_000 }

test "a motion begins partway through, so that it's in step from the first frame" {
  player = Player { start: 0, loop_seconds: 4 }
  expect player.animate(:rotate, spin, turned => "{turned / 1000}", "<rect/>").text()
    == "<g transform='rotate(270)'><animateTransform attributeName='transform' type='rotate'"
      + " begin='-1.5s' dur='2s' repeatCount='indefinite' values='0;180;360'/><rect/></g>"
}

test "a corner between two steps gets a key frame of its own" {
  player = Player { start: 0, loop_seconds: 4 }
  rhythm = Rhythm { ..spin, corners: [270_000, 180_000, 100] }
  expect player
    .animate(:rotate, rhythm, turned => "{turned}", "")
    .text()
    .contains(" keyTimes='0;0.000277778;0.5;0.75;1' values='0;100;180000;270000;360000'/>")
}

test "corners that fall on steps change nothing" {
  player = Player { start: 0, loop_seconds: 4 }
  rhythm = Rhythm { ..spin, corners: [0, 180_000] }
  expect player.animate(:rotate, rhythm, turned => "{turned}", "").text()
    == player.animate(:rotate, spin, turned => "{turned}", "").text()
}

test "a still picture has only its pose" {
  player = Player { start: 500_000, loop_seconds: none }
  expect player.animate(:opacity, spin, turned => "{turned / 1000}", "").text()
    == "<g opacity='50'></g>"
}
