// The cutaway command. Only this module reads or writes anything.
import cli
import io
import system
import ./choice
import ./description
import ./engine { Engine }
import ./report

// Finds an engine's most even firing order, adds up its shake, and draws it running.
data Options {
  engine: cli.FileOrDash,  // the engine's description, or - for standard input
  others: Size = 7,        // how many other firing orders to list
}

Options is cli.Cli { engine as "ENGINE" }

// Why a run ended early.
data Stop { exit_code: u8, message: Text }

const bad_engine: u8 = 1
const bad_input: u8 = 2
const lost_output: u8 = 3

fn read_engine(path: Path?) -> Engine {
  bytes = io.reader_or_stdin(path).read_all() catch e {
    fail Stop { exit_code: bad_input, message: "{e}" }
  }

  text = bytes.utf8() else fail Stop { exit_code: bad_engine, message: "the file isn't UTF-8 text" }
  description.parse(text) catch mistake {
    place = if mistake.line is some(line) { "line {line}: " } else { "" }
    fail Stop { exit_code: bad_engine, message: place + mistake.message }
  }
}

fn run(options: Options) {
  engine = read_engine(options.engine.path())
  timing = choice.choose(engine) catch refusal {
    fail Stop { exit_code: bad_engine, message: report.refusal_text(refusal) }
  }

  sections = [
    report.heading(engine),
    report.firing_section(timing),
    report.others_section(engine.tops(), timing, options.others),
    report.shake_section(engine),
  ]
  io.with_stdout(add => add(sections.join("\n"))) catch e {
    fail Stop { exit_code: lost_output, message: "{e}" }
  }
}

fn main() -> u8 {
  options = cli.read<Options>("cutaway") catch e { return cli.report(e) }
  run(options) catch stop {
    return io.report(stop.exit_code, "cutaway: {system.unquoted_line(stop.message)}")
  }

  0
}
