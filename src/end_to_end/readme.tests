// README.md's first example, which a newcomer will try before anything else.
import server/scenarios { read_file, run_command, write_file }
import ../main { with_tool }

const readme: Str = embed "../../README.md"
const example: Str = embed "../../examples/v-twin.engine"

test "the first example runs as it's shown" with scenarios {
  with_tool(() => {
    arguments = "examples/v-twin.engine -o v-twin.svg"
    write_file("examples/v-twin.engine", example)
    run = run_command(arguments)
    expect run.exit_code == 0 and read_file("v-twin.svg") is not none
    for block in [example, "stet build\ntmp/main {arguments}\n", run.stdout] {
      expect readme.contains("```\n{block}```")
    }
  })
}
