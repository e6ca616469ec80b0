// Helpers for the tests in end_to_end/, which run the real main on a simulated machine.
import server/scenarios { CommandResult }
import ./engines { v_twin }

// The machine starts with one file, `v_twin`. Its name has no dot, so `-o` would accept it.
pub fn with_tool(scene: fn()) {
  scenarios.run(main, autostart: false, files: [("v_twin", v_twin)], scene)
}

// What a refused run leaves: one message, and no report.
pub fn refusal(exit_code: Int, message: Str) -> CommandResult {
  CommandResult { exit_code, stderr: "cutaway: {message}\n" }
}

pub fn is_wrong_option(run: CommandResult, mentioned: Str) -> Bool {
  run.exit_code == 2 and run.stdout == "" and run.stderr.contains(mentioned)
}
