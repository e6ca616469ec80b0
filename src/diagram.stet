// The round valve timing diagram. A direction on it is where the crank pin points, with the top
// straight up. A valve can be open for more than a turn, so the cycle winds inward as a spiral.
import markup
import vectors { Vec2, vec2 }
import ./angles { cycle, degree, half_turn, radians, turn, within_turn }
import ./animation { Player, Rhythm }
import ./cam { Cam, Valve }
import ./palette { stroke_color, valve_color }
import ./strokes { Stroke }
import ./svg { number, place, titled_card }
import ./wording

pub const width = 540.0
pub const height = 386.0
const center_y = 204.0
const rim = 132.0
const start_radius = 114.0  // of the spiral, at the spark
const end_radius = 46.0
const label_x = rim + 16
const label_height = 58.0
const overlap_color = "#3d4f3c"

// How far a valve's arc runs outside the spiral.
table offset(valve: Valve) -> F64 {
  :intake  => -8.0
  :exhaust => 8.0
}

// One end of a valve's arc. The cam card measures it from `dead_center`, a top or a bottom.
data End { valve: Valve, is_opening: Bool, phase: Int, dead_center: Int }

pub fn draw(cam: Cam, player: Player) -> Html {
  var face: Html = """
    <circle r='{rim}' fill='#0b1018'/>{overlap_wedge(cam)}
    <path class='rule' d='M0 {-rim - 6}V{rim + 6}'/>
    <text class='middle' y='{-rim - 12}' font-size='15'>top</text>
    <text class='middle' y='{rim + 22}' font-size='15'>bottom</text>
    """
  face.add(labels(ends(cam).filter(end => end.is_on_left()), -1))
  face.add(labels(ends(cam).filter(end => not end.is_on_left()), 1))
  for stroke in Stroke.all {
    face.add(arc(stroke.start, stroke.start + half_turn, 0, stroke_color(stroke), 3))
  }

  for valve in Valve.all {
    face.add(arc(cam.opens_at(valve), cam.closes_at(valve), offset(valve), valve_color(valve), 9))
  }

  face.add(place(0, -start_radius, "<use href='#burst'/>"))
  face.add(pointer(player))
  """
    {titled_card("Valve timing", width, height)}{advance_label(cam)}
    <rect x='{width - 32}' y='17' width='14' height='14' rx='3' fill='{overlap_color}'/>
    <text class='end' x='{width - 39}' y='29' font-size='15'>overlap {angles.show(cam.overlap())}</text>
    {place(width / 2, center_y, face)}
    <text class='dim middle' x='{width / 2}' y='{height - 10}' font-size='13'>the pointer follows cylinder 1</text>
    """
}

// It goes between the title and the overlap, since the ends' labels can fill either side below.
fn advance_label(cam: Cam) -> Html {
  text = wording.advance_text(cam) else return ""
  "<text class='middle' x='{width / 2}' y='29' font-size='15'>{text}</text>"
}

fn spiral_radius(phase: Int) -> F64 {
  start_radius + (end_radius - start_radius) * F64(phase) / F64(cycle)
}

fn point_at(phase: Int, radius: F64) -> Vec2<F64> {
  vec2(radians(phase).sin(), -radians(phase).cos()).scale(radius)
}

fn point_text(point: Vec2<F64>) -> Text { "{number(point.x)},{number(point.y)}" }

// Points that are close enough together to look like a curve.
fn curve(from: Int, to: Int, radius_at: fn(Int) -> F64) -> Text {
  require from < to

  count = (to - from).ceil_div(3 * degree)
  points = List.filled_by(count + 1, at => {
    phase = from + (to - from) * at / count
    point_text(point_at(phase, radius_at(phase)))
  })

  points.join(" ")
}

fn arc(from: Int, to: Int, outside: F64, color: Str, thickness: F64) -> Html {
  points = curve(from, to, phase => spiral_radius(phase) + outside)
  "<polyline points='{points}' fill='none' stroke='{color}' stroke-width='{thickness}'/>"
}

fn overlap_wedge(cam: Cam) -> Html {
  if cam.overlap() == 0 { return "" }

  edge = curve(cam.opens_at(:intake), cam.closes_at(:exhaust), _ => rim)
  "<polyline points='0,0 {edge}' fill='{overlap_color}'/>"
}

fn ends(cam: Cam) -> List<End> {
  var ends = List<End>()
  for valve in Valve.all {
    start = valve.stroke_start
    ends.push(End { valve, is_opening: true, phase: cam.opens_at(valve), dead_center: start })
    ends.push(End {
      valve,
      is_opening: false,
      phase: cam.closes_at(valve),
      dead_center: start + half_turn,
    })
  }

  ends
}

fn End.is_on_left(self) -> Bool {
  if @phase % half_turn == 0 { @valve is :intake } else { within_turn(@phase) > half_turn }
}

fn End.on_rim(self) -> Vec2<F64> { point_at(@phase, rim) }

// As in "before top". A card's negative number is on the other side.
fn End.side_text(self) -> Text {
  is_before = if @phase == @dead_center { @is_opening } else { @phase < @dead_center }
  landmark = if @dead_center % turn == 0 { "top" } else { "bottom" }
  if is_before { "before {landmark}" } else { "after {landmark}" }
}

// Ends can be at the very same angle, so their labels go in a column beside the diagram. Each is
// level with its end, unless it has to make room for the others. `side` is -1 for the left.
fn labels(ends: [End], side: F64) -> Html {
  var column: Html = "", highest = -rim
  for at, end in ends.sorted_by(end => end.on_rim().y) {
    lowest = rim - label_height * F64(ends.size - 1 - at)
    y = min(max(end.on_rim().y, highest), lowest)
    column.add(label(end, vec2(side * label_x, y)))
    highest = y + label_height
  }

  column
}

fn label(end: End, at: Vec2<F64>) -> Html {
  color = valve_color(end.valve)
  on_arc = point_at(end.phase, spiral_radius(end.phase) + offset(end.valve))
  leader = [on_arc, end.on_rim(), at].map(point => point_text(point)).join(" ")
  (anchor, gap) = if at.x < 0 { ("end", -6.0) } else { ("start", 6.0) }
  verb = if end.is_opening { "opens" } else { "closes" }
  words: Html = """
    <g class='label' text-anchor='{anchor}'><text y='-13' font-size='14'>{end.valve} {verb}</text>
    <text y='7' font-size='19' font-weight='700'>{angles.show((end.phase - end.dead_center).abs())}</text>
    <text class='dim' y='23' font-size='14'>{end.side_text()}</text></g>
    """
  """
    <polyline class='leader' points='{leader}' fill='none' stroke='{color}'/>
    {place(at.x + gap, at.y, words)}
    """
}

// Time is counted from cylinder 1's spark, so it's also that cylinder's phase. The pointer's bead
// rides the spiral, to show which of the two turns it's on.
fn pointer(player: Player) -> Html {
  rhythm = Rhythm { from: 0, period: cycle, step: cycle }
  bead = player.animate(
    :translate,
    rhythm,
    phase => "0 {number(-spiral_radius(phase))}",
    "<rect class='bead' x='-4' y='-15' width='8' height='30' rx='4' fill='#fff' stroke='#111823'/>",
  )
  needle = player.animate(
    :scale,
    rhythm,
    phase => "1 {number(spiral_radius(phase))}",
    "<rect class='needle' x='-1' y='-1' width='2' height='1' fill='#fff'/>",
  )
  player.animate(
    :rotate,
    rhythm,
    phase => number(F64(phase) / F64(degree), 3),
    "{needle}{bead}<circle r='4' fill='#fff'/>",
  )
}
