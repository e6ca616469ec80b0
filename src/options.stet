// Reads the command line, and checks all of it before the description is read.
import cli
import ./angles
import ./animation { Player }
import ./engine { Number }

const tool: Literal = "cutaway"
const default_seconds = RawNumber { number: 4, is_given: false }

// What a command line asks for, once it's been checked. Standard input has no path.
pub data Request { description: Path?, picture: PictureRequest?, others: Size }
pub data PictureRequest { out: Path, player: Player }

// Finds an engine's most even firing order, adds up its shake, and draws it running.
data Options {
  engine: cli.FileOrDash,                // the engine's description, or - for standard input
  out: cli.File?,                        // save the picture here, as in v8.svg
  seconds: RawNumber = default_seconds,  // how long the picture takes for two turns of the crank
  still: RawNumber?,                     // draw one frame, this many degrees after cylinder 1 fires
  others: Size = 7,                      // how many other firing orders to list
}

Options is cli.Cli {
  engine as "ENGINE", out as "-o --out FILE", seconds as "--seconds N", still as "--still DEGREES"
}

// An option's value before it's checked. Any text reads as one, so that cli can't report a bad
// value ahead of a missing -o. `number` is none if the text isn't a number.
data RawNumber { number: Number?, is_given: Bool }

RawNumber is FromText {
  fn read(text: Str) -> RawNumber? { RawNumber { number: Number.read(text), is_given: true } }
}

// This is how --help shows a default.
RawNumber is Shown {
  fn text(self) -> Text {
    @number.map(number => number.text().without_trailing_zeros()) else "?"
  }
}

type Seconds = Number where it > 0

pub fn read_request() -> Request {
  options = cli.read<Options>(tool)
  picture = check_picture_options(options)
  Request { description: options.engine.path(), picture, others: options.others }
}

// The checks are in the order in which their mistakes are reported.
fn check_picture_options(options: Options) -> PictureRequest? {
  // Only a picture's name is accepted after -o, and no option for the picture is ignored.
  claim if succeeds and options.out is some(out) {
    is_picture_name(out.text()) and result is not none
  }

  claim if succeeds and options.out is none {
    not options.seconds.is_given and options.still is none
  }

  out = options.out else {
    if not options.seconds.is_given and options.still is none { return none }
    fail wrong("--still and --seconds need -o, or nothing is drawn")
  }

  if not is_picture_name(out.text()) { fail wrong("the name after -o has to end in .svg") }
  seconds = Seconds.of(check_number("--seconds", options.seconds))
    else fail wrong("--seconds: has to be above 0")
  player = if options.still is some(still) {
    Player { start: angles.within_cycle(check_number("--still", still).units), loop_seconds: none }
  } else {
    Player { start: 0, loop_seconds: F64(seconds) }
  }

  PictureRequest { out: out.path(), player }
}

// A name with no dot is allowed too, for the sake of /dev/stdout and pipes.
fn is_picture_name(path: Str) -> Bool {
  name = path.trim_chars("/").split('/').last() else path
  not name.has('.') or name.lower_ascii().ends_with(".svg")
}

fn check_number(option: Literal, raw: RawNumber) -> Number {
  raw.number else fail wrong("{option} has to be a number with at most 3 decimal places")
}

fn wrong(message: LogLine) -> cli.Error { cli.invalid(tool, message) }
