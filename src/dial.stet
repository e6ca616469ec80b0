// A dial whose arrow shows the leftover shake at each moment, over the path that its tip traces.
import markup
import vectors { Vec2 }
import ./angles { degree, turn }
import ./animation { Player, Rhythm }
import ./svg { number, place, titled_card }
import ./wording { measure }

pub const size = 294.0
const radius = 100.0  // also the length of the arrow's shape

// The steps between key frames to choose from. The finest suits any rod on a stroke of up to 3 m.
const steps = [2 * degree, degree, degree / 2, degree / 5, degree / 10, degree / 20, degree / 100]

// The dashed ring is at `yardstick`. It's always on the dial, so that a shake which is next to
// nothing isn't blown up to fill it.
pub data Dial {
  title: Text,
  unit: Text,
  color: Text,
  peak: F64,
  yardstick: F64,
  yardstick_label: Text,
  spike_width: F64,  // how many degrees the shake's sharpest spike reaches to each side
}

// `length` is in radii, and is negative if the arrow points the opposite way to `degrees`.
data Pose { degrees: F64, length: F64 }

pub fn Dial.draw(self, player: Player, vector_at: fn(Int) -> Vec2<F64>) -> Html {
  full_scale = max(@peak, @yardstick)
  rhythm = rhythm_for(@spike_width)
  frame_count = rhythm.period / rhythm.step + 1
  tips = List.filled_by(frame_count, at => vector_at(at * rhythm.step).scale(1 / full_scale))
  trace = tips.map(tip => "{number(tip.x * radius)},{number(-tip.y * radius)}").join(" ")
  face: Html = """
    <circle r='{radius + 4}' fill='#0b1018'/>
    <path class='rule' d='M{-radius} 0H{radius}M0 {-radius}V{radius}' opacity='.5'/>
    <circle class='ring' r='{number(radius * @yardstick / full_scale)}'/>
    <polyline points='{trace}' fill='none' stroke='{@color}' stroke-width='2' opacity='.5'/>
    <g fill='{@color}'>{arrow(player, rhythm, tips, time => vector_at(time).scale(1 / full_scale))}
    <circle r='4'/></g>
    """
  """
    {titled_card(@title, size, size)}
    <text class='end' x='{size - 18}' y='29' font-size='15'>up to {measure(@peak)} {@unit}</text>
    {place(size / 2, 152, face)}
    <text class='dim middle' x='{size / 2}' y='279' font-size='13'>ring: {@yardstick_label}</text>
    """
}

// With six key frames on each side of a spike, the arrow stays within a few percent of the shake.
fn rhythm_for(spike_width: F64) -> Rhythm {
  step = steps.first_where(step => 6 * F64(step) <= spike_width * F64(degree))
  Rhythm { from: 0, period: turn, step: step else steps[steps.size - 1] }
}

fn arrow(player: Player, rhythm: Rhythm, tips: [Vec2<F64>], tip_at: fn(Int) -> Vec2<F64>) -> Html {
  var headings = List<F64>()
  for tip in tips {
    headings.push(pose_near(headings.last() else 0, tip).degrees)
  }

  stretched = player.animate(
    :scale,
    rhythm,
    time => number(pose_near(headings[time / rhythm.step], tip_at(time)).length, 3),
    "<use class='arrow' href='#arrow'/>",
  )
  player.animate(
    :rotate,
    rhythm,
    time => number(pose_near(headings[time / rhythm.step], tip_at(time)).degrees),
    stretched,
  )
}

// Turns the arrow as little as possible. So one that reverses shrinks through zero between two key
// frames, and doesn't swing around through directions in which there's no force.
fn pose_near(previous_degrees: F64, tip: Vec2<F64>) -> Pose {
  if tip.length() < 1e-6 { return Pose { degrees: previous_degrees, length: 0 } }

  direction = tip.x.atan2(tip.y).to_degrees()
  half_turns = ((previous_degrees - direction) / 180).round()
  sign = if half_turns.floor_mod(2) == 0 { 1.0 } else { -1.0 }
  Pose { degrees: direction + 180 * half_turns, length: sign * tip.length() }
}
