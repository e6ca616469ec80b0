// What a cam adds to the report: the valve timing and the chart.
import server/scenarios { CommandResult, run_command }
import ../engines { inline_three, one_cylinder, thumper, v8, v_twin, v_twin_report }
import ../main { refusal, with_tool }

// Returns what a cam's lines add to the report, which has to be unchanged until then.
fn cam_report_for(engine: Str, cam_lines: Str) -> Text {
  plain = run_command("-", input: engine).stdout
  with_cam = run_command("-", input: "{engine}\n{cam_lines}")
  expect with_cam.exit_code == 0 and with_cam.stderr == ""
  expect run_command("-", input: "{cam_lines}\n{engine}") == with_cam
  with_cam.stdout.strip_prefix("{plain}\n") else panic("the cam changed the rest of the report")
}

fn chart_in(cam_report: Str) -> Text {
  (_, chart) = cam_report.cut_text("\n\n")
  chart else panic("the report has no chart")
}

test "a cam adds its sections after the shake, and changes nothing before them" with scenarios {
  with_tool(() => {
    cam_report = """
      Valve timing, in degrees after a cylinder's own spark
        Intake opens at 380° and closes at 610°: duration 230°, centerline 135° after top
        Exhaust opens at 120° and closes at 390°: duration 270°, centerline 105° before top
        Overlap 10°, lobe separation 120°

      Set the valves in 2 stops
        At 0°, as 1 fires: intake 1 2, exhaust 1
        At 360°: intake none, exhaust 2

      """
    description = "{v_twin}\nintake opens=-20 closes=70\nexhaust opens=60 closes=30"
    expect run_command("-", input: description)
      == CommandResult { stdout: "{v_twin_report}\n{cam_report}" }
    expect run_command("-", input: "{description}\nadvance 0")
      == CommandResult { stdout: "{v_twin_report}\n{cam_report}" }
  })
}

test "the valve timing and the chart are those of the cam as installed" with scenarios {
  with_tool(() => {
    cam = "intake opens=28 closes=72\nexhaust opens=78 closes=30"
    expect cam_report_for(v8, "{cam}\nadvance 4") == """
      Valve timing, in degrees after a cylinder's own spark
        Cam advanced 4°
        Intake opens at 328° and closes at 608°: duration 280°, centerline 108° after top
        Exhaust opens at 98° and closes at 386°: duration 288°, centerline 118° before top
        Overlap 58°, lobe separation 113°

      Set the valves in 2 stops
        At 0°, as 1 fires: intake 1 2 5 7, exhaust 1 3 4 8
        At 360°, as 6 fires: intake 3 4 6 8, exhaust 2 5 6 7

      """

    expect cam_report_for(v8, "{cam}\nadvance -18.5") == """
      Valve timing, in degrees after a cylinder's own spark
        Cam retarded 18.5°
        Intake opens at 350.5° and closes at 630.5°: duration 280°, centerline 130.5° after top
        Exhaust opens at 120.5° and closes at 408.5°: duration 288°, centerline 95.5° before top
        Overlap 58°, lobe separation 113°

      Set the valves in 4 stops
        At 0°, as 1 fires: intake 1 2 5 7, exhaust 1 4 8
        At 270°, as 3 fires: intake none, exhaust 3
        At 360°, as 6 fires: intake 3 4 6 8, exhaust 5 6 7
        At 630°, as 2 fires: intake none, exhaust 2

      """
  })
}

test "a retarded cam with no overlap still has none" with scenarios {
  with_tool(() => {
    cam = "advance -36\nintake opens=-16 closes=25\nexhaust opens=28.5 closes=-19"
    expect cam_report_for(inline_three, cam) == """
      Valve timing, in degrees after a cylinder's own spark
        Cam retarded 36°
        Intake opens at 412° and closes at 601°: duration 189°, centerline 146.5° after top
        Exhaust opens at 187.5° and closes at 377°: duration 189.5°, centerline 77.75° before top
        Overlap 0°, lobe separation 112.125°

      Set the valves in 2 stops
        At 0°, as 1 fires: intake 1 2, exhaust 1 3
        At 360°: intake 3, exhaust 2

      """
  })
}

test "the greatest advance can take a centerline past the top" with scenarios {
  with_tool(() => {
    cam = "intake opens=100 closes=0\nexhaust opens=40 closes=10\nadvance 60"
    expect cam_report_for(thumper, cam) == """
      Valve timing, in degrees after a cylinder's own spark
        Cam advanced 60°
        Intake opens at 200° and closes at 480°: duration 280°, centerline -20° after top
        Exhaust opens at 80° and closes at 310°: duration 230°, centerline 165° before top
        Overlap 110°, lobe separation 72.5°

      Set the valves in 1 stop
        At 0°, as 1 fires: intake 1, exhaust 1

      """
  })
}

test "the chart follows the chosen order" with scenarios {
  with_tool(() => {
    cam = "intake opens=28 closes=72\nexhaust opens=78 closes=30"
    expect chart_in(cam_report_for(v8, cam)) == """
      Set the valves in 2 stops
        At 0°, as 1 fires: intake 1 2 5 7, exhaust 1 3 4 8
        At 360°, as 6 fires: intake 3 4 6 8, exhaust 2 5 6 7

      """
  })
}

test "a valve that's near open at both main stops is set at its own spark" with scenarios {
  with_tool(() => {
    cam = "intake opens=45.1 closes=80\nexhaust opens=85 closes=45"
    expect chart_in(cam_report_for(v8, cam)) == """
      Set the valves in 4 stops
        At 0°, as 1 fires: intake 1 2 7, exhaust 1 3 4 8
        At 90°, as 8 fires: intake 8, exhaust none
        At 360°, as 6 fires: intake 3 4 6, exhaust 2 5 6 7
        At 450°, as 5 fires: intake 5, exhaust none

      """
  })
}

test "a stop names no cylinder if none fires then" with scenarios {
  with_tool(() => {
    cam = "exhaust closes=-19 opens=28.5\nintake closes=25 opens=-16"
    expect chart_in(cam_report_for(inline_three, cam)) == """
      Set the valves in 2 stops
        At 0°, as 1 fires: intake 1 2, exhaust 1 3
        At 360°: intake 3, exhaust 2

      """
  })
}

test "a stop with nothing to set is left out" with scenarios {
  with_tool(() => {
    cam = "intake opens=-45 closes=135\nexhaust opens=135 closes=-45"
    expect chart_in(cam_report_for(thumper, cam)) == """
      Set the valves in 1 stop
        At 0°, as 1 fires: intake 1, exhaust 1

      """
  })
}

test "a stop names all the cylinders that fire then" with scenarios {
  with_tool(() => {
    engine = """
      stroke 80
      order 1+2-3
      cylinder angle=0 crank=0 rod=140
      cylinder angle=0 crank=0 rod=140
      cylinder angle=0 crank=0 rod=140
      """
    cam = "intake opens=0 closes=0\nexhaust opens=0 closes=0"
    expect chart_in(cam_report_for(engine, cam)) == """
      Set the valves in 2 stops
        At 0°, as 1+2 fire: intake 1 2, exhaust 1 2
        At 360°, as 3 fires: intake 3, exhaust 3

      """
  })
}

test "an exhaust that's advanced right up to the spark is set at a bottom" with scenarios {
  with_tool(() => {
    description = """
      stroke 80
      piston 450
      rpm 3000
      spacing 100
      advance 45
      intake opens=135 closes=135
      exhaust opens=135 closes=135
      cylinder angle=0 crank=0 rod=140 row=1
      """
    report = """
      Engine, 1 cylinder

      Firing order 1, evenly every 720°
          cylinder    fires at  then waits
                 1          0°        720°

      This crank allows no other order.

      Leftover shake at 3,000 rpm, where one piston alone pulls 2,284.1 N
                                    force, N rocking, Nm
        all together                 2,284.1         0.0
        once a turn (primary)        1,776.5         0.0
        twice a turn and faster        529.7         0.0
        all, with counterweights     1,395.8         0.0

      Valve timing, in degrees after a cylinder's own spark
        Cam advanced 45°
        Intake opens at 180° and closes at 630°: duration 450°, centerline 45° after top
        Exhaust opens at 0° and closes at 450°: duration 450°, centerline 135° before top
        Overlap 270°, lobe separation 90°

      Set the valves in 2 stops
        At 0°, as 1 fires: intake 1, exhaust none
        At 540°: intake none, exhaust 1

      """
    expect run_command("-", input: description) == CommandResult { stdout: report }
  })
}

test "refuses an advance that would open the exhaust before the spark" with scenarios {
  with_tool(() => {
    cam = "advance 45.1\nintake opens=135 closes=135\nexhaust opens=135 closes=135\n"
    expect run_command("-", input: one_cylinder + cam)
      == refusal(1, "line 3: this advance would leave the exhaust valve open at the spark")
  })
}

test "refuses a cam that's out of range, or has only one line" with scenarios {
  with_tool(() => {
    too_late = "intake opens=10 closes=135.1\nexhaust opens=50 closes=10\n"
    expect run_command("-", input: one_cylinder + too_late)
      == refusal(1, "line 3: closes has to be degrees from -45 to 135, with at most one decimal")

    expect run_command("-", input: one_cylinder + "intake opens=10 closes=50\n")
      == refusal(1, "the cam's exhaust line is missing")
  })
}

test "refuses an advance that's out of range, is repeated or has no cam" with scenarios {
  with_tool(() => {
    cam = "intake opens=10 closes=50\nexhaust opens=50 closes=10\n"
    for (description, message) in [
      (
        "{one_cylinder}{cam}advance -60.1\n",
        "line 5: advance has to be degrees from -60 to 60, with at most one decimal",
      ),
      ("advance 4\n{one_cylinder}{cam}advance 4\n", "line 6: advance is given twice"),
      (
        "{one_cylinder}advance 4\n",
        "line 3: advance needs a cam, with an intake line and an exhaust line",
      ),
    ] {
      expect run_command("-", input: description) == refusal(1, message)
    }
  })
}
