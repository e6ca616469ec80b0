// The firing order, the other orders and the `order` line.
import server/scenarios { run_command }
import ../engines { four_without_order, one_cylinder }
import ../main { refusal, with_tool }

test "lists as many other orders as it's asked for, with the ties first" with scenarios {
  with_tool(() => {
    count = each(0, 1, 3, 7, 100)
    report = run_command("- --others {count}", input: four_without_order).stdout
    expect report.count("Just as even") == min(count, 1)
    expect report.count("Just as even") + report.count("Less even") == min(count, 7)
  })
}

test "no two of the listed orders read the same" with scenarios {
  with_tool(() => {
    listed = run_command("-", input: four_without_order).stdout
      .lines()
      .filter(line => line.contains("even:"))
    expect Set.of(listed.map(line => "{line}")).size == 7
  })
}

test "takes an order that's as even as any, and explains why it refuses another" with scenarios {
  with_tool(() => {
    expect run_command("-", input: "{four_without_order}\norder 1-3-4-2").stdout
      .contains("order 1-3-4-2,")
    expect run_command("-", input: "{four_without_order}\norder 1-4-2-3")
      == refusal(1, "this crank can't fire in that order. Try 1-2-4-3, evenly every 180°")

    expect run_command("-", input: "{four_without_order}\norder 1+4-2+3") == refusal(
      1,
      "1+4-2+3, with gaps of 0° 540° 0° 180°, is less even than 1-2-4-3, evenly every 180°",
    )
  })
}

test "a 180° twin's report says which order gets its other timing" with scenarios {
  with_tool(() => {
    twin_180 = "{one_cylinder}cylinder angle=0 crank=180 rod=140\n"
    report = run_command("-", input: twin_180).stdout
    expect report.contains("\nFiring order 1-2, with gaps of 540° 180°\n")
    expect report.contains("\n  Just as even: 1-2, with gaps of 180° 540° (use order 2-1)\n")
    expect run_command("-", input: "{twin_180}order 1-2").stdout == report

    other = run_command("- -o Twin.v2.SVG --still 180", input: "{twin_180}order 2-1").stdout
    expect other.contains("\nFiring order 1-2, with gaps of 180° 540°\n")
    expect other.contains("\n  Just as even: 1-2, with gaps of 540° 180°\n")
  })
}
