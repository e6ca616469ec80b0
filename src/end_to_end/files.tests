// Which files `-o` may write, and which it leaves alone.
import server/scenarios { CommandResult, read_file, run_command, write_file }
import ../engines { four_without_order, one_cylinder, v_twin, v_twin_report }
import ../main { is_wrong_option, refusal, with_tool }

test "nothing is drawn for a bad engine or option, or over the description" with scenarios {
  with_tool(() => {
    expect run_command(
      "- -o out.svg",
      input: "stroke 400\ncylinder angle=0 crank=0 rod=9",
    ).exit_code == 1
    expect run_command("- -o out.svg", input: "{four_without_order}\norder 1+4-2+3").exit_code == 1
    expect run_command("v_twin -o out.svg --seconds 0").exit_code == 2
    expect read_file("out.svg") is none
    expect run_command("v_twin -o v_twin").exit_code == 2 and read_file("v_twin") == v_twin
    expect run_command("v_twin -o missing/out.svg").exit_code == 3
  })
}

test "a description that comes by standard input isn't replaced by its picture" with scenarios {
  with_tool(() => {
    expect run_command("- -o v_twin", input: v_twin)
      == refusal(2, "the picture would replace the description")

    expect read_file("v_twin") == v_twin
  })
}

test "a description isn't replaced even if it's named like a picture" with scenarios {
  with_tool(() => {
    write_file("single.svg", one_cylinder)
    expect run_command("{each("single.svg", "-")} -o single.svg", input: one_cylinder)
      == refusal(2, "the picture would replace the description")
    expect read_file("single.svg") == one_cylinder
  })
}

test "the picture isn't saved over another description, or as a PNG" with scenarios {
  with_tool(() => {
    write_file("single.engine", one_cylinder)
    write_file("v_twin.engine", v_twin)
    expect is_wrong_option(run_command("single.engine -o v_twin.engine"), ".svg")
    expect read_file("v_twin.engine") == v_twin
    expect is_wrong_option(run_command("- -o handout.png", input: one_cylinder), ".svg")
    expect read_file("handout.png") is none
  })
}

table Folder | path: Str {
  here       | ""
  dot        | "./"
  dotted     | "term.2/"
  svg        | "old.svg/"
}

table Stem | text: Str {
  plain    | "v8"
  dotted   | "v8.engine.v2"
  hidden   | ".v8"
  svg      | "svg"
}

table Ending | text: Str  | is_picture: Bool {
  lower      | ".svg"     | true
  upper      | ".SVG"     | true
  mixed      | ".sVg"     | true
  engine     | ".engine"  | false
  png        | ".png"     | false
  longer     | ".svgz"    | false
  shorter    | ".sv"      | false
  run_on     | ".xsvg"    | false
  backup     | ".svg.bak" | false
  dot        | "."        | false
}

test "a picture only goes in a file that ends in .svg, or has no dot in its name" (
  folder: Folder,
  stem: Stem,
  ending: Ending?,
  is_there: Bool,
) with scenarios {
  with_tool(() => {
    path = "{folder.path}{stem.text}{ending?.text else ""}"
    write_file("{folder.path}neighbor", "")
    if is_there { write_file(path, one_cylinder) }
    before = read_file(path)
    run = run_command("v_twin -o {path}")
    is_allowed = ending?.is_picture else (stem is :plain | :svg)
    if is_allowed {
      expect run == CommandResult { stdout: v_twin_report }
      expect read_file(path) is some(svg) and svg.starts_with("<svg")
    } else {
      expect is_wrong_option(run, ".svg") and read_file(path) == before
    }
  })
}
