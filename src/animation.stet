// Makes SVG groups that move, with SMIL. Each also carries its first pose as a plain attribute, so
// a viewer that doesn't animate still shows a true picture.
import markup
import ./angles { CycleAngle, cycle }
import ./strokes { phase_at }

// `start` is the time in the first frame. A still picture has no `loop_seconds`.
pub data Player { start: CycleAngle, loop_seconds: F64? }

// A motion that begins when the time is `from`, repeats every `period`, and has a key frame every
// `step`. Between key frames, the viewer moves in a straight line.
pub data Rhythm { from: CycleAngle, period: Int, step: Int }
  where 0 < step <= period, period % step == 0, cycle % period == 0

pub table Property | is_transform: Bool {
  rotate           | true
  translate        | true
  scale            | true
  opacity          | false
  fill             | false
}

// Numbers and hex colors, which can't break out of an attribute.
type Value = Text where it.bytes.all(byte => byte is '0'..='9' | 'a'..='f' | '#' | '.' | '-' | ' ')

// Wraps `inner` in a group whose property is `value_at` the angle since the rhythm began. That's
// also asked for the whole period, so that a rotation can end a full turn from where it began.
pub fn Player.animate(
  self,
  property: Property,
  rhythm: Rhythm,
  value_at: fn(Int) -> Text,
  inner: Html,
) -> Html {
  elapsed = phase_at(@start, rhythm.from) % rhythm.period
  first = value_at(elapsed)
  var motion: Html = ""
  if @loop_seconds is some(seconds) {
    frames =
      List.filled_by<Value>(rhythm.period / rhythm.step + 1, at => value_at(at * rhythm.step))
    begin = -seconds * F64(elapsed) / F64(cycle)
    motion = smil_element(property, frames, begin, seconds * F64(rhythm.period) / F64(cycle))
  }

  match property {
    :rotate | :translate | :scale => "<g transform='{property}({first})'>{motion}{inner}</g>"
    :opacity => "<g opacity='{first}'>{motion}{inner}</g>"
    :fill => "<g fill='{first}'>{motion}{inner}</g>"
  }
}

// Html's templates take no data in `values`, where it could set a link. Here only numbers and
// colors go in, and only to the properties above.
fn smil_element(property: Property, frames: [Value], begin: F64, duration: F64) -> Html {
  opening = if property.is_transform {
    "animateTransform attributeName='transform' type='{property.name}'"
  } else {
    "animate attributeName='{property.name}'"
  }

  timing = "begin='{number(begin, 6)}s' dur='{number(duration, 6)}s' repeatCount='indefinite'"
  markup.any_html("<{opening} {timing} values='{frames.join(";")}'/>")
}

pub fn number(value: F64, places: Int = 2) -> Text {
  require value.is_finite(), 0 <= places <= 100

  text = value.to_fixed(places).without_trailing_zeros()
  if text == "-0" { "0" } else { text }
}

// Moves `inner` to a point, and resizes it.
pub fn place(x: F64, y: F64, inner: Html, scale: F64 = 1) -> Html {
  "<g transform='translate({number(x)} {number(y)}) scale({scale})'>{inner}</g>\n"
}
