// Makes SVG groups that move, with SMIL. Each also carries its first pose as a plain attribute, so
// a viewer that doesn't animate still shows a true picture.
import markup
import ./angles { CycleAngle, cycle }
import ./strokes { phase_at }
import ./svg { number }

// `start` is the time in the first frame. A still picture has no `loop_seconds`.
pub data Player { start: CycleAngle, loop_seconds: F64? }

// A motion that begins when the time is `from`, repeats every `period`, and has a key frame every
// `step`. Between key frames, the viewer moves in a straight line. So the motion also has one at
// each of its `corners`, the angles since it began that it has to hit exactly.
pub data Rhythm { from: CycleAngle, period: Int, step: Int, corners: List<CycleAngle> = [] }
  where 0 < step <= period, period % step == 0, cycle % period == 0

fn Rhythm.is_even(self) -> Bool { @corners.all(corner => corner % @step == 0) }

fn Rhythm.key_angles(self) -> List<Int> {
  var keys = List.filled_by(@period / @step + 1, at => at * @step)
  if @is_even() { return keys }

  for corner in @corners { keys.push_unique(corner % @period) }
  keys.sorted()
}

// SMIL spaces key frames evenly unless it's given this attribute.
fn Rhythm.key_times(self) -> Text {
  if @is_even() { return "" }

  " keyTimes='{@key_angles().map(angle => number(F64(angle) / F64(@period), 9)).join(";")}'"
}

pub table Property | is_transform: Bool {
  rotate           | true
  translate        | true
  scale            | true
  opacity          | false
  fill             | false
}

// Numbers and hex colors, which can't break out of an attribute.
type Value = Text where it.bytes.all(byte => byte is '0'..='9' | 'a'..='f' | '#' | '.' | '-' | ' ')

// Wraps `inner` in a group whose property is `value_at` the angle since the rhythm began. That's
// also asked for the whole period, so that a rotation can end a full turn from where it began.
pub fn Player.animate(
  self,
  property: Property,
  rhythm: Rhythm,
  value_at: fn(Int) -> Text,
  inner: Html,
) -> Html {
  elapsed = phase_at(@start, rhythm.from) % rhythm.period
  first = value_at(elapsed)
  var motion: Html = ""
  if @loop_seconds is some(seconds) {
    frames = rhythm.key_angles().map<Value>(angle => value_at(angle))
    begin = -seconds * F64(elapsed) / F64(cycle)
    motion = smil_element(property, rhythm, frames, begin, seconds)
  }

  match property {
    :rotate | :translate | :scale => "<g transform='{property}({first})'>{motion}{inner}</g>"
    :opacity => "<g opacity='{first}'>{motion}{inner}</g>"
    :fill => "<g fill='{first}'>{motion}{inner}</g>"
  }
}

// Html's templates take no data in `values`, where it could set a link. Here only numbers and
// colors go in, and only to the properties above.
fn smil_element(
  property: Property,
  rhythm: Rhythm,
  frames: [Value],
  begin: F64,
  loop_seconds: F64,
) -> Html {
  opening = if property.is_transform {
    "animateTransform attributeName='transform' type='{property.name}'"
  } else {
    "animate attributeName='{property.name}'"
  }

  duration = loop_seconds * F64(rhythm.period) / F64(cycle)
  timing = "begin='{number(begin, 6)}s' dur='{number(duration, 6)}s' repeatCount='indefinite'"
  markup.any_html("<{opening} {timing}{rhythm.key_times()} values='{frames.join(";")}'/>")
}
