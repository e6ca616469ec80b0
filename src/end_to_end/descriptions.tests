// Reading a description, and refusing a bad one.
import server/scenarios { CommandResult, read_file, run_command, write_file }
import ../engines { four_without_order, v_twin, v_twin_report }
import ../main { refusal, with_tool }

test "reports on an engine from a file or from standard input" with scenarios {
  with_tool(() => {
    expected = CommandResult { stdout: v_twin_report }
    expect run_command("v_twin") == expected
    expect run_command("-", input: v_twin) == expected
  })
}

test "refuses a mistake with 1, and a file that can't be read with 2" with scenarios {
  with_tool(() => {
    expect run_command("-", input: "stroke 1\nstroke 2")
      == refusal(1, "line 2: stroke is given twice")
    expect run_command("x") == refusal(2, "\"x\": no such file or folder")
  })
}

test "refuses a description that isn't text, or has no one line at fault" with scenarios {
  with_tool(() => {
    write_file("latin", concat([v_twin, "\n# 45", [0xb0]]))
    expect run_command("latin") == refusal(1, "the file isn't UTF-8 text")
    expect run_command("-", input: "stroke 80") == refusal(1, "there are no cylinders")
  })
}

test "a rod that's too short is refused at its own line, though the stroke comes later"
    with scenarios {
  with_tool(() => {
    description = """
      cylinder angle=0 crank=0 rod=140
      cylinder angle=0 crank=180 rod=40
      stroke 80
      """
    expect run_command("-", input: description) == refusal(
      1,
      "line 2: the rod has to be longer than half the stroke, or the crank can't turn",
    )
  })
}

test "a cylinder whose line was pasted twice is refused" with scenarios {
  with_tool(() => {
    pasted = """
      stroke 102
      piston 600
      cylinder angle=-22.5 crank=0 rod=189 row=1
      cylinder angle=22.5 crank=0 rod=189 row=1
      cylinder angle=22.5 crank=0 rod=189 row=1
      """
    expect run_command(each("-", "- -o out.svg"), input: pasted)
      == refusal(1, "line 5: cylinder 3 is in the same place as cylinder 2")

    expect read_file("out.svg") is none
  })
}

test "an engine's name can't add markup to the picture" with scenarios {
  with_tool(() => {
    _ = run_command("- -o out.svg", input: "name <script>&\n{four_without_order}")
    expect read_file("out.svg") is some(svg) and svg.contains("<title>&lt;script&gt;&amp;</title>")
    expect read_file("out.svg") is some(svg) and not svg.contains("<script")
  })
}

test "an engine's name can't send commands to the terminal" with scenarios {
  with_tool(() => {
    report = run_command("-", input: "name a\u{1b}[2Jb\n{four_without_order}").stdout
    expect report.contains("[2Jb, 4 cylinders") and not report.contains("\u{1b}")
  })
}
