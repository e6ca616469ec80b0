// These tests run the real main on a simulated machine.
import server/scenarios { CommandResult, read_file, run_command, write_file }
import ./engines { four_without_order, inline_three, one_cylinder, thumper, v8 }

const v_twin = """
  name V-twin
  stroke 100
  cylinder angle=-22.5 crank=0 rod=190 row=1
  cylinder angle=22.5 crank=0 rod=190 row=1
  """

const v_twin_report = """
  V-twin, 2 cylinders

  Firing order 1-2, with gaps of 405° 315°
      cylinder    fires at  then waits
             1          0°        405°
             2        405°        315°

  This crank allows 2 ways to fire.
    Less even:    1-2, with gaps of 45° 675°

  Leftover shake at 3,000 rpm, where one piston alone pulls 3,116.7 N
                                force, N rocking, Nm
    all together                 5,075.4         0.0
    once a turn (primary)        4,212.1         0.0
    twice a turn and faster        863.3         0.0
    all, with counterweights     2,608.0         0.0

  """

fn with_tool(scene: fn()) {
  scenarios.run(main, autostart: false, files: [("v_twin", v_twin)], scene)
}

// What a refused run leaves: one message, and no report.
fn refusal(exit_code: Int, message: Str) -> CommandResult {
  CommandResult { exit_code, stderr: "cutaway: {message}\n" }
}

fn is_wrong_option(run: CommandResult, mentioned: Str) -> Bool {
  run.exit_code == 2 and run.stdout == "" and run.stderr.contains(mentioned)
}

test "reports on an engine from a file or from standard input" with scenarios {
  with_tool(() => {
    expected = CommandResult { stdout: v_twin_report }
    expect run_command("v_twin") == expected
    expect run_command("-", input: v_twin) == expected
  })
}

test "refuses a mistake with 1, and a file that can't be read with 2" with scenarios {
  with_tool(() => {
    expect run_command("-", input: "stroke 1\nstroke 2")
      == refusal(1, "line 2: stroke is given twice")
    expect run_command("x") == refusal(2, "\"x\": no such file or folder")
  })
}

test "refuses a description that isn't text, or has no one line at fault" with scenarios {
  with_tool(() => {
    write_file("latin", concat([v_twin, "\n# 45", [0xb0]]))
    expect run_command("latin") == refusal(1, "the file isn't UTF-8 text")
    expect run_command("-", input: "stroke 80") == refusal(1, "there are no cylinders")
  })
}

test "lists as many other orders as it's asked for, with the ties first" with scenarios {
  with_tool(() => {
    count = each(0, 1, 3, 7, 100)
    report = run_command("- --others {count}", input: four_without_order).stdout
    expect report.count("Just as even") == min(count, 1)
    expect report.count("Just as even") + report.count("Less even") == min(count, 7)
  })
}

test "takes an order that's as even as any, and explains why it refuses another" with scenarios {
  with_tool(() => {
    expect run_command("-", input: "{four_without_order}\norder 1-3-4-2").stdout
      .contains("order 1-3-4-2,")
    expect run_command("-", input: "{four_without_order}\norder 1-4-2-3")
      == refusal(1, "this crank can't fire in that order. Try 1-2-4-3, evenly every 180°")

    expect run_command("-", input: "{four_without_order}\norder 1+4-2+3") == refusal(
      1,
      "1+4-2+3, with gaps of 0° 540° 0° 180°, is less even than 1-2-4-3, evenly every 180°",
    )
  })
}

test "a 180° twin's report says which order gets its other timing" with scenarios {
  with_tool(() => {
    twin_180 = "{one_cylinder}cylinder angle=0 crank=180 rod=140\n"
    report = run_command("-", input: twin_180).stdout
    expect report.contains("\nFiring order 1-2, with gaps of 540° 180°\n")
    expect report.contains("\n  Just as even: 1-2, with gaps of 180° 540° (use order 2-1)\n")
    expect run_command("-", input: "{twin_180}order 1-2").stdout == report

    other = run_command("- -o Twin.v2.SVG --still 180", input: "{twin_180}order 2-1").stdout
    expect other.contains("\nFiring order 1-2, with gaps of 180° 540°\n")
    expect other.contains("\n  Just as even: 1-2, with gaps of 540° 180°\n")
  })
}

test "no two of the listed orders read the same" with scenarios {
  with_tool(() => {
    listed = run_command("-", input: four_without_order).stdout
      .lines()
      .filter(line => line.contains("even:"))
    expect Set.of(listed.map(line => "{line}")).size == 7
  })
}

test "saves a looping picture, or a still one, and prints the same report" with scenarios {
  with_tool(() => {
    expect run_command("v_twin -o loop.svg --seconds 10") == CommandResult { stdout: v_twin_report }
    expect read_file("loop.svg") is some(svg) and svg.contains("dur='10s' repeatCount='indefinite'")
    expect run_command("v_twin -o still.svg --still -30").exit_code == 0
    expect read_file("still.svg") is some(svg) and not svg.contains("<animate")
  })
}

test "an engine's name can't add markup to the picture" with scenarios {
  with_tool(() => {
    _ = run_command("- -o out.svg", input: "name <script>&\n{four_without_order}")
    expect read_file("out.svg") is some(svg) and svg.contains("<title>&lt;script&gt;&amp;</title>")
    expect read_file("out.svg") is some(svg) and not svg.contains("<script")
  })
}

test "an engine's name can't send commands to the terminal" with scenarios {
  with_tool(() => {
    report = run_command("-", input: "name a\u{1b}[2Jb\n{four_without_order}").stdout
    expect report.contains("[2Jb, 4 cylinders") and not report.contains("\u{1b}")
  })
}

test "nothing is drawn for a bad engine or option, or over the description" with scenarios {
  with_tool(() => {
    expect run_command(
      "- -o out.svg",
      input: "stroke 400\ncylinder angle=0 crank=0 rod=9",
    ).exit_code == 1
    expect run_command("- -o out.svg", input: "{four_without_order}\norder 1+4-2+3").exit_code == 1
    expect run_command("v_twin -o out.svg --seconds 0").exit_code == 2
    expect read_file("out.svg") is none
    expect run_command("v_twin -o v_twin").exit_code == 2 and read_file("v_twin") == v_twin
    expect run_command("v_twin -o missing/out.svg").exit_code == 3
  })
}

test "a description that comes by standard input isn't replaced by its picture" with scenarios {
  with_tool(() => {
    expect run_command("- -o v_twin", input: v_twin)
      == refusal(2, "the picture would replace the description")

    expect read_file("v_twin") == v_twin
  })
}

test "a description isn't replaced even if it's named like a picture" with scenarios {
  with_tool(() => {
    write_file("v_twin.svg", v_twin)
    expect run_command("{each("v_twin.svg", "-")} -o v_twin.svg", input: v_twin)
      == refusal(2, "the picture would replace the description")

    expect read_file("v_twin.svg") == v_twin
  })
}

test "the picture isn't saved over another description, or as a PNG" with scenarios {
  with_tool(() => {
    write_file("single.engine", one_cylinder)
    write_file("v_twin.engine", v_twin)
    expect is_wrong_option(run_command("single.engine -o v_twin.engine"), ".svg")
    expect read_file("v_twin.engine") == v_twin
    expect is_wrong_option(run_command("- -o handout.png", input: one_cylinder), ".svg")
    expect read_file("handout.png") is none
  })
}

table Folder | path: Str {
  here       | ""
  dot        | "./"
  dotted     | "term.2/"
  svg        | "old.svg/"
}

table Stem | text: Str {
  plain    | "v8"
  dotted   | "v8.engine.v2"
  hidden   | ".v8"
  svg      | "svg"
}

table Ending | text: Str  | is_picture: Bool {
  lower      | ".svg"     | true
  upper      | ".SVG"     | true
  mixed      | ".sVg"     | true
  engine     | ".engine"  | false
  png        | ".png"     | false
  longer     | ".svgz"    | false
  shorter    | ".sv"      | false
  run_on     | ".xsvg"    | false
  backup     | ".svg.bak" | false
  dot        | "."        | false
}

test "a picture only goes in a file that ends in .svg, or has no dot in its name" (
  folder: Folder,
  stem: Stem,
  ending: Ending?,
  is_there: Bool,
) with scenarios {
  with_tool(() => {
    path = "{folder.path}{stem.text}{ending?.text else ""}"
    write_file("{folder.path}neighbor", "")
    if is_there { write_file(path, one_cylinder) }
    before = read_file(path)
    run = run_command("v_twin -o {path}")
    is_allowed = ending?.is_picture else (stem is :plain | :svg)
    if is_allowed {
      expect run == CommandResult { stdout: v_twin_report }
      expect read_file(path) is some(svg) and svg.starts_with("<svg")
    } else {
      expect is_wrong_option(run, ".svg") and read_file(path) == before
    }
  })
}

test "a still or a speed without -o is a wrong option" with scenarios {
  with_tool(() => {
    option = each("--still 90", "--seconds 12", "--seconds 4")
    expect is_wrong_option(run_command("- {option}", input: one_cylinder), " -o")
  })
}

table Value | text: Str | is_angle: Bool | is_time: Bool {
  usual     | "4"       | true           | true
  fraction  | "0.001"   | true           | true
  zero      | "0"       | true           | false
  negative  | "-30"     | true           | false
  too_fine  | "0.0001"  | false          | false
  word      | "slow"    | false          | false
}

test "a run that's told how to draw either saves a picture or says why not" (
  still: Value?,
  seconds: Value?,
  has_out: Bool,
) with scenarios {
  with_tool(() => {
    var command = "v_twin"
    if still is some(value) { command.add(" --still {value.text}") }
    if seconds is some(value) { command.add(" --seconds {value.text}") }
    if has_out { command.add(" -o out.svg") }

    run = run_command(command)
    if not has_out and (still is not none or seconds is not none) {
      expect is_wrong_option(run, " -o")
    } else if still?.is_angle == false or seconds?.is_time == false {
      expect is_wrong_option(run, "has to be")
    } else {
      expect run == CommandResult { stdout: v_twin_report }
    }

    expect (read_file("out.svg") is not none) == (has_out and run.exit_code == 0)
  })
}

test "a cylinder whose line was pasted twice is refused" with scenarios {
  with_tool(() => {
    pasted = """
      stroke 102
      piston 600
      cylinder angle=-22.5 crank=0 rod=189 row=1
      cylinder angle=22.5 crank=0 rod=189 row=1
      cylinder angle=22.5 crank=0 rod=189 row=1
      """
    expect run_command(each("-", "- -o out.svg"), input: pasted)
      == refusal(1, "line 5: cylinder 3 is in the same place as cylinder 2")

    expect read_file("out.svg") is none
  })
}

test "refuses a cam that's out of range, or has only one line" with scenarios {
  with_tool(() => {
    too_late = "intake opens=10 closes=135.1\nexhaust opens=50 closes=10\n"
    expect run_command("-", input: one_cylinder + too_late)
      == refusal(1, "line 3: closes has to be degrees from -45 to 135, with at most one decimal")

    expect run_command("-", input: one_cylinder + "intake opens=10 closes=50\n")
      == refusal(1, "the cam's exhaust line is missing")
  })
}

test "refuses an advance that's out of range, is repeated or has no cam" with scenarios {
  with_tool(() => {
    cam = "intake opens=10 closes=50\nexhaust opens=50 closes=10\n"
    for (description, message) in [
      (
        "{one_cylinder}{cam}advance -60.1\n",
        "line 5: advance has to be degrees from -60 to 60, with at most one decimal",
      ),
      ("advance 4\n{one_cylinder}{cam}advance 4\n", "line 6: advance is given twice"),
      (
        "{one_cylinder}advance 4\n",
        "line 3: advance needs a cam, with an intake line and an exhaust line",
      ),
    ] {
      expect run_command("-", input: description) == refusal(1, message)
    }
  })
}

test "a cam adds its sections after the shake, and changes nothing before them" with scenarios {
  with_tool(() => {
    cam_report = """
      Valve timing, in degrees after a cylinder's own spark
        Intake opens at 380° and closes at 610°: duration 230°, centerline 135° after top
        Exhaust opens at 120° and closes at 390°: duration 270°, centerline 105° before top
        Overlap 10°, lobe separation 120°

      Set the valves in 2 stops
        At 0°, as 1 fires: intake 1 2, exhaust 1
        At 360°: intake none, exhaust 2

      """
    description = "{v_twin}\nintake opens=-20 closes=70\nexhaust opens=60 closes=30"
    expect run_command("-", input: description)
      == CommandResult { stdout: "{v_twin_report}\n{cam_report}" }
    expect run_command("-", input: "{description}\nadvance 0")
      == CommandResult { stdout: "{v_twin_report}\n{cam_report}" }
  })
}

// Returns what a cam's lines add to the report, which has to be unchanged until then.
fn cam_report_for(engine: Str, cam_lines: Str) -> Text {
  plain = run_command("-", input: engine).stdout
  with_cam = run_command("-", input: "{engine}\n{cam_lines}")
  expect with_cam.exit_code == 0 and with_cam.stderr == ""
  expect run_command("-", input: "{cam_lines}\n{engine}") == with_cam
  with_cam.stdout.strip_prefix("{plain}\n") else panic("the cam changed the rest of the report")
}

fn chart_in(cam_report: Str) -> Text {
  (_, chart) = cam_report.cut_text("\n\n")
  chart else panic("the report has no chart")
}

test "the chart follows the chosen order" with scenarios {
  with_tool(() => {
    cam = "intake opens=28 closes=72\nexhaust opens=78 closes=30"
    expect chart_in(cam_report_for(v8, cam)) == """
      Set the valves in 2 stops
        At 0°, as 1 fires: intake 1 2 5 7, exhaust 1 3 4 8
        At 360°, as 6 fires: intake 3 4 6 8, exhaust 2 5 6 7

      """
  })
}

test "a valve that's near open at both main stops is set at its own spark" with scenarios {
  with_tool(() => {
    cam = "intake opens=45.1 closes=80\nexhaust opens=85 closes=45"
    expect chart_in(cam_report_for(v8, cam)) == """
      Set the valves in 4 stops
        At 0°, as 1 fires: intake 1 2 7, exhaust 1 3 4 8
        At 90°, as 8 fires: intake 8, exhaust none
        At 360°, as 6 fires: intake 3 4 6, exhaust 2 5 6 7
        At 450°, as 5 fires: intake 5, exhaust none

      """
  })
}

test "a stop names no cylinder if none fires then" with scenarios {
  with_tool(() => {
    cam = "exhaust closes=-19 opens=28.5\nintake closes=25 opens=-16"
    expect chart_in(cam_report_for(inline_three, cam)) == """
      Set the valves in 2 stops
        At 0°, as 1 fires: intake 1 2, exhaust 1 3
        At 360°: intake 3, exhaust 2

      """
  })
}

test "a stop with nothing to set is left out" with scenarios {
  with_tool(() => {
    cam = "intake opens=-45 closes=135\nexhaust opens=135 closes=-45"
    expect chart_in(cam_report_for(thumper, cam)) == """
      Set the valves in 1 stop
        At 0°, as 1 fires: intake 1, exhaust 1

      """
  })
}

test "a stop names all the cylinders that fire then" with scenarios {
  with_tool(() => {
    engine = """
      stroke 80
      order 1+2-3
      cylinder angle=0 crank=0 rod=140
      cylinder angle=0 crank=0 rod=140
      cylinder angle=0 crank=0 rod=140
      """
    cam = "intake opens=0 closes=0\nexhaust opens=0 closes=0"
    expect chart_in(cam_report_for(engine, cam)) == """
      Set the valves in 2 stops
        At 0°, as 1+2 fire: intake 1 2, exhaust 1 2
        At 360°, as 3 fires: intake 3, exhaust 3

      """
  })
}

test "the valve timing and the chart are those of the cam as installed" with scenarios {
  with_tool(() => {
    cam = "intake opens=28 closes=72\nexhaust opens=78 closes=30"
    expect cam_report_for(v8, "{cam}\nadvance 4") == """
      Valve timing, in degrees after a cylinder's own spark
        Cam advanced 4°
        Intake opens at 328° and closes at 608°: duration 280°, centerline 108° after top
        Exhaust opens at 98° and closes at 386°: duration 288°, centerline 118° before top
        Overlap 58°, lobe separation 113°

      Set the valves in 2 stops
        At 0°, as 1 fires: intake 1 2 5 7, exhaust 1 3 4 8
        At 360°, as 6 fires: intake 3 4 6 8, exhaust 2 5 6 7

      """

    expect cam_report_for(v8, "{cam}\nadvance -18.5") == """
      Valve timing, in degrees after a cylinder's own spark
        Cam retarded 18.5°
        Intake opens at 350.5° and closes at 630.5°: duration 280°, centerline 130.5° after top
        Exhaust opens at 120.5° and closes at 408.5°: duration 288°, centerline 95.5° before top
        Overlap 58°, lobe separation 113°

      Set the valves in 4 stops
        At 0°, as 1 fires: intake 1 2 5 7, exhaust 1 4 8
        At 270°, as 3 fires: intake none, exhaust 3
        At 360°, as 6 fires: intake 3 4 6 8, exhaust 5 6 7
        At 630°, as 2 fires: intake none, exhaust 2

      """
  })
}

test "a retarded cam with no overlap still has none" with scenarios {
  with_tool(() => {
    cam = "advance -36\nintake opens=-16 closes=25\nexhaust opens=28.5 closes=-19"
    expect cam_report_for(inline_three, cam) == """
      Valve timing, in degrees after a cylinder's own spark
        Cam retarded 36°
        Intake opens at 412° and closes at 601°: duration 189°, centerline 146.5° after top
        Exhaust opens at 187.5° and closes at 377°: duration 189.5°, centerline 77.75° before top
        Overlap 0°, lobe separation 112.125°

      Set the valves in 2 stops
        At 0°, as 1 fires: intake 1 2, exhaust 1 3
        At 360°: intake 3, exhaust 2

      """
  })
}

test "the greatest advance can take a centerline past the top" with scenarios {
  with_tool(() => {
    cam = "intake opens=100 closes=0\nexhaust opens=40 closes=10\nadvance 60"
    expect cam_report_for(thumper, cam) == """
      Valve timing, in degrees after a cylinder's own spark
        Cam advanced 60°
        Intake opens at 200° and closes at 480°: duration 280°, centerline -20° after top
        Exhaust opens at 80° and closes at 310°: duration 230°, centerline 165° before top
        Overlap 110°, lobe separation 72.5°

      Set the valves in 1 stop
        At 0°, as 1 fires: intake 1, exhaust 1

      """
  })
}
