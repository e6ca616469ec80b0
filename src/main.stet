// The cutaway command. Apart from the command line, only this module reads or writes anything.
import cli
import io
import system
import unix { Stderr }
import ./choice
import ./description
import ./engine { Engine, are_apart }
import ./firing { Timing }
import ./options { Request }
import ./picture
import ./report

// What's drawn and printed is the timing that `choose` proves things about, for the engine that was
// read. So nothing is drawn for a description or an order that was refused.
claim before picture.draw(drawn, timing, _) {
  description.parse(_) returned drawn and choice.choose(drawn) returned timing
}

claim before report.firing_section(timing) { choice.choose(_) returned timing }
claim before report.chart_section(_, timing) { choice.choose(_) returned timing }
claim before io.save_or_print(_, _) { picture.draw returned _ }
claim never uses files except [files.read, io.save_or_print]

// No engine with two cylinders in the same place is reported or drawn.
claim before report.heading(engine) { are_apart(engine.cylinders) }
claim before report.shake_section(engine) { are_apart(engine.cylinders) }
claim before picture.draw(engine, _, _) { are_apart(engine.cylinders) }

// Why a run ended early.
data Stop { exit_code: u8, message: Text }

const bad_engine: u8 = 1
const unreadable_file: u8 = 2
const wrong_option: u8 = 2  // as cli.report returns
const lost_output: u8 = 3

// A description as it was read. It has no path if it came by standard input.
data Source { path: Path?, bytes: List<u8> }

fn read_source(path: Path?) -> Source {
  bytes = io.reader_or_stdin(path).read_all() catch e {
    fail Stop { exit_code: unreadable_file, message: "{e}" }
  }

  Source { path, bytes }
}

// A pipe doesn't say which file it was fed from, so this goes by the contents as well as the name.
fn Source.is_kept_in(self, file: Path) -> Bool {
  if @path is some(path) and io.is_same_file(path, file) { return true }
  stat = io.stat(file) else return false
  stat.kind is :file and stat.size == @bytes.size and io.read(file) == @bytes
}

fn parse_engine(bytes: [u8]) -> Engine {
  text = bytes.utf8() else fail Stop { exit_code: bad_engine, message: "the file isn't UTF-8 text" }
  description.parse(text) catch mistake {
    place = if mistake.line is some(line) { "line {line}: " } else { "" }
    fail Stop { exit_code: bad_engine, message: place + mistake.message }
  }
}

fn choose_timing(engine: Engine) -> Timing {
  choice.choose(engine) catch refusal {
    fail Stop { exit_code: bad_engine, message: report.refusal_text(refusal) }
  }
}

// A terminal or /dev/null doesn't count, since it can take the report as well.
fn is_standard_output(file: Path) -> Bool {
  stat = io.stat(file) else return false
  stat.kind is not :char_device and io.is_same_file(file, "/dev/stdout")
}

// Returns whether the picture took up standard output.
fn save_picture(svg: Str, out: Path, source: Source) -> Bool {
  {
    if source.is_kept_in(out) {
      fail Stop { exit_code: wrong_option, message: "the picture would replace the description" }
    }

    is_printed = is_standard_output(out)
    io.save_or_print(out, add => add(svg))
    is_printed
  } catch io.Error(e) {
    fail Stop { exit_code: lost_output, message: "{e}" }
  }
}

// Anything that followed a printed picture would spoil it, so then the report goes to standard
// error.
fn print_report(text: Str, is_stdout_taken: Bool) {
  if not is_stdout_taken {
    io.with_stdout(add => add(text)) catch e {
      fail Stop { exit_code: lost_output, message: "{e}" }
    }
  } else if Stderr.write(text) is not :done {
    fail Stop { exit_code: lost_output, message: "the report couldn't be written" }
  }
}

fn run(request: Request) {
  source = read_source(request.description)
  engine = parse_engine(source.bytes)
  timing = choose_timing(engine)
  var is_stdout_taken = false
  if request.picture is some(wanted) {
    svg = picture.draw(engine, timing, wanted.player)
    is_stdout_taken = save_picture(svg, wanted.out, source)
  }

  print_report(report.write(engine, timing, request.others), is_stdout_taken)
}

fn main() -> u8 {
  // A run that's refused makes no file and changes none.
  claim if result == 1 or result == 2 { io.save_or_print never called }

  request = options.read_request() catch e { return cli.report(e) }
  run(request) catch stop {
    return io.report(stop.exit_code, "cutaway: {system.unquoted_line(stop.message)}")
  }

  0
}
