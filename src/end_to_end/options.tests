// The options that say how to draw the picture.
import server/scenarios { CommandResult, read_file, run_command }
import ../engines { one_cylinder, v_twin_report }
import ../main { is_wrong_option, refusal, with_tool }

test "saves a looping picture, or a still one, and prints the same report" with scenarios {
  with_tool(() => {
    expect run_command("v_twin -o loop.svg --seconds 10") == CommandResult { stdout: v_twin_report }
    expect read_file("loop.svg") is some(svg) and svg.contains("dur='10s' repeatCount='indefinite'")
    expect run_command("v_twin -o still.svg --still -30").exit_code == 0
    expect read_file("still.svg") is some(svg) and not svg.contains("<animate")
  })
}

test "two turns take 4 seconds by default, as the help says" with scenarios {
  with_tool(() => {
    expect run_command("--help").stdout.contains(" for two turns of the crank (4 by default)\n")
    expect run_command("v_twin -o default.svg").exit_code == 0
    expect run_command("v_twin -o four.svg --seconds 4").exit_code == 0
    expect read_file("default.svg") is some(svg) and read_file("four.svg") == svg
  })
}

test "a still or a speed without -o is a wrong option" with scenarios {
  with_tool(() => {
    option = each("--still 90", "--seconds 12", "--seconds 4")
    expect is_wrong_option(run_command("- {option}", input: one_cylinder), " -o")
  })
}

table Value | text: Str | is_angle: Bool | is_time: Bool {
  usual     | "4"       | true           | true
  fraction  | "0.001"   | true           | true
  zero      | "0"       | true           | false
  negative  | "-30"     | true           | false
  too_fine  | "0.0001"  | false          | false
  word      | "slow"    | false          | false
}

test "a run that's told how to draw either saves a picture or says why not" (
  still: Value?,
  seconds: Value?,
  has_out: Bool,
) with scenarios {
  with_tool(() => {
    var command = "v_twin"
    if still is some(value) { command.add(" --still {value.text}") }
    if seconds is some(value) { command.add(" --seconds {value.text}") }
    if has_out { command.add(" -o out.svg") }

    run = run_command(command)
    if not has_out and (still is not none or seconds is not none) {
      expect is_wrong_option(run, " -o")
    } else if still?.is_angle == false or seconds?.is_time == false {
      expect is_wrong_option(run, "has to be")
    } else {
      expect run == CommandResult { stdout: v_twin_report }
    }

    expect (read_file("out.svg") is not none) == (has_out and run.exit_code == 0)
  })
}

test "a wrong option is reported before a mistake in the description" with scenarios {
  with_tool(() => {
    expect run_command("- -o out.svg --still 90 --seconds 0", input: "stroke 80\n")
      == refusal(2, "--seconds: has to be above 0 (see --help)")
    expect read_file("out.svg") is none
  })
}
