// The firing order, the other orders and the `order` line.
import server/scenarios { CommandResult, run_command }
import ../engines { four_without_order, one_cylinder }
import ../main { refusal, with_tool }

test "lists as many other orders as it's asked for, with the ties first" with scenarios {
  with_tool(() => {
    count = each(0, 1, 3, 7, 100)
    report = run_command("- --others {count}", input: four_without_order).stdout
    expect report.count("Just as even") == min(count, 1)
    expect report.count("Just as even") + report.count("Less even") == min(count, 7)
  })
}

test "no two of the listed orders read the same" with scenarios {
  with_tool(() => {
    listed = run_command("-", input: four_without_order).stdout
      .lines()
      .filter(line => line.contains("even:"))
    expect Set.of(listed.map(line => "{line}")).size == 7
  })
}

test "takes an order that's as even as any, and explains why it refuses another" with scenarios {
  with_tool(() => {
    expect run_command("-", input: "{four_without_order}\norder 1-3-4-2").stdout
      .contains("order 1-3-4-2,")
    expect run_command("-", input: "{four_without_order}\norder 1-4-2-3")
      == refusal(1, "this crank can't fire in that order. Try 1-2-4-3, evenly every 180°")

    expect run_command("-", input: "{four_without_order}\norder 1+4-2+3") == refusal(
      1,
      "1+4-2+3, with gaps of 0° 540° 0° 180°, is less even than 1-2-4-3, evenly every 180°",
    )
  })
}

test "a 180° twin's report says which order gets its other timing" with scenarios {
  with_tool(() => {
    twin_180 = "{one_cylinder}cylinder angle=0 crank=180 rod=140\n"
    report = run_command("-", input: twin_180).stdout
    expect report.contains("\nFiring order 1-2, with gaps of 540° 180°\n")
    expect report.contains("\n  Just as even: 1-2, with gaps of 180° 540° (use order 2-1)\n")
    expect run_command("-", input: "{twin_180}order 1-2").stdout == report

    other = run_command("- -o Twin.v2.SVG --still 180", input: "{twin_180}order 2-1").stdout
    expect other.contains("\nFiring order 1-2, with gaps of 180° 540°\n")
    expect other.contains("\n  Just as even: 1-2, with gaps of 540° 180°\n")
  })
}

test "an odd-fire V6 is refused its maker's order, which is less even" with scenarios {
  with_tool(() => {
    v6 = """
      stroke 140
      order 1-6-5-4-3-2
      cylinder angle=45 crank=0 rod=280 row=1
      cylinder angle=-45 crank=0 rod=280 row=1
      cylinder angle=45 crank=240 rod=280 row=2
      cylinder angle=-45 crank=240 rod=280 row=2
      cylinder angle=45 crank=120 rod=280 row=3
      cylinder angle=-45 crank=120 rod=280 row=3
      """
    asked = "1-6-5-4-3-2, with gaps of 150° 90° 150° 90° 150° 90°"
    best = "1-3-5-4-6-2, with gaps of 120° 120° 150° 120° 120° 90°"
    expect run_command("-", input: v6) == refusal(1, "{asked}, is less even than {best}")
  })
}

test "a radial whose angles are rounded fires almost evenly" with scenarios {
  with_tool(() => {
    radial = """
      name Seven-cylinder radial
      stroke 120
      piston 1200
      rpm 1800
      spacing 100
      cylinder angle=0 crank=0 rod=240 row=1
      cylinder angle=51.429 crank=0 rod=240 row=1
      cylinder angle=102.857 crank=0 rod=240 row=1
      cylinder angle=154.286 crank=0 rod=240 row=1
      cylinder angle=205.714 crank=0 rod=240 row=1
      cylinder angle=257.143 crank=0 rod=240 row=1
      cylinder angle=308.571 crank=0 rod=240 row=1
      """
    report = """
      Seven-cylinder radial, 7 cylinders

      Firing order 1-3-5-7-2-4-6, almost evenly, every 102.857° to 102.858°
          cylinder    fires at  then waits
                 1          0°    102.857°
                 3    102.857°    102.857°
                 5    205.714°    102.857°
                 7    308.571°    102.858°
                 2    411.429°    102.857°
                 4    514.286°    102.857°
                 6    617.143°    102.857°

      This crank allows 64 ways to fire.

      Leftover shake at 1,800 rpm, where one piston alone pulls 3,197.8 N
                                    force, N rocking, Nm
        all together                 8,954.4         0.0
        once a turn (primary)        8,953.7         0.0
        twice a turn and faster          0.7         0.0
        all, with counterweights         0.7         0.0

      """
    expect run_command("- --others 0", input: radial) == CommandResult { stdout: report }
  })
}
