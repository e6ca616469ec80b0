const spin = Rhythm { from: 90_000, period: 360_000, step: 180_000 }

test "a motion begins partway through, so that it's in step from the first frame" {
  player = Player { start: 0, loop_seconds: 4 }
  expect player.animate(:rotate, spin, turned => "{turned / 1000}", "<rect/>").text()
    == "<g transform='rotate(270)'><animateTransform attributeName='transform' type='rotate'"
      + " begin='-1.5s' dur='2s' repeatCount='indefinite' values='0;180;360'/><rect/></g>"
}

test "a still picture has only its pose" {
  player = Player { start: 500_000, loop_seconds: none }
  expect player.animate(:opacity, spin, turned => "{turned / 1000}", "").text()
    == "<g opacity='50'></g>"
}

expect number(100) == "100" and number(-0.001) == "0" and number(1.239) == "1.24"
