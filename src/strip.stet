// The firing strip: the sparks and their gaps along the top, then each cylinder's strokes, with a
// cursor that crosses them all once in two turns. With a cam, a bar for each valve runs under the
// strokes.
import markup
import ./angles { CycleAngle, cycle, half_turn, within_cycle }
import ./animation { Player, Rhythm }
import ./cam { Cam, Valve }
import ./firing
import ./palette { stroke_color, valve_color }
import ./strokes { Stroke }
import ./svg { number, place, titled_card }

const left = 84.0  // room for the lanes' names
const right = 34.0
const sparks_y = 62.0
const lanes_y = 82.0
const strokes_height = 20.0
const valve_height = 6.0
const valves_height = 2 * valve_height + 7
const key_height = 26.0
const axis_height = 32.0
const digit_width = 8.0

// Returns the drawing and its height.
pub fn draw(timing: [CycleAngle], cam: Cam?, player: Player, width: F64) -> (Html, F64) {
  span = width - left - right
  (chart, height) = if cam is some(given) {
    chart_with_valves(timing, given, player, span)
  } else {
    draw_chart(timing, player, span, strokes_height, fires_at => stroke_lane(fires_at, span))
  }

  drawing: Html = """
    {titled_card("Two turns of the crank", width, height)}
    <text class='dim' x='18' y='{sparks_y + 5}' font-size='13'>sparks</text>
    {legend(width - right)}{place(left, 0, chart)}
    """
  (drawing, height)
}

fn chart_with_valves(timing: [CycleAngle], cam: Cam, player: Player, span: F64) -> (Html, F64) {
  (chart, chart_height) = draw_chart(
    timing,
    player,
    span,
    strokes_height + valves_height,
    fires_at => "{stroke_lane(fires_at, span)}{valve_lane(cam, fires_at, span)}",
  )
  height = chart_height + key_height
  ("{chart}{place(0, height - 14, valve_key())}", height)
}

// Returns the lanes with their axis and cursor, and how far down they reach. `draw_lane` draws the
// lane of a cylinder that fires at a given time.
fn draw_chart(
  timing: [CycleAngle],
  player: Player,
  span: F64,
  lane_height: F64,
  draw_lane: fn(CycleAngle) -> Html,
) -> (Html, F64) {
  bottom = lanes_y + lane_height * F64(timing.size)
  var chart = spark_lane(timing, span)
  for at, spark in firing.sparks(timing) {
    name: Html = "<text class='end' x='-14' y='14' font-size='14'>{spark.cylinder + 1}</text>"
    chart.add(place(0, lanes_y + lane_height * F64(at), "{name}{draw_lane(spark.time)}"))
  }

  for time in 0..=cycle by half_turn {
    label: Html = "<text class='dim middle' font-size='13'>{angles.show(time)}</text>"
    chart.add(place(x_of(time, span), bottom + 19, label))
  }

  chart.add(
    player.animate(
      :translate,
      Rhythm { from: 0, period: cycle, step: cycle },
      time => "{number(x_of(time, span))} 0",
      "<path class='cursor' d='M0 {sparks_y - 18}V{bottom + 3}'/>",
    )
  )

  (chart, bottom + axis_height)
}

fn x_of(time: Int, span: F64) -> F64 { span * F64(time) / F64(cycle) }

fn spark_lane(timing: [CycleAngle], span: F64) -> Html {
  gaps = firing.gaps(timing)
  var lane: Html = "<path class='rule' d='M0 {sparks_y}H{span}'/>"
  for at, spark in firing.sparks(timing) {
    lane.add(place(x_of(spark.time, span), sparks_y, "<use href='#burst'/>"))
    label = angles.show(gaps[at])
    if x_of(gaps[at], span) > digit_width * F64(label.char_count()) {
      middle = x_of(spark.time + gaps[at] / 2, span)
      lane.add(place(middle, sparks_y - 7, "<text class='middle' font-size='13'>{label}</text>"))
    }
  }

  lane
}

fn stroke_lane(fires_at: CycleAngle, span: F64) -> Html {
  var lane: Html = ""
  for bar in bars(fires_at) {
    lane.add(draw_bar(bar.from, bar.to, span, 1, strokes_height - 2, stroke_color(bar.stroke)))
  }

  "{lane}{place(x_of(fires_at, span), strokes_height / 2, "<use href='#burst'/>")}"
}

// Each valve has a line of its own, so where they overlap, one bar is over the other.
fn valve_lane(cam: Cam, fires_at: CycleAngle, span: F64) -> Html {
  var lane: Html = ""
  for at, valve in Valve.all {
    y = strokes_height + valve_height * F64(at)
    for (from, to) in pieces(fires_at + cam.opens_at(valve), cam.duration(valve)) {
      lane.add(draw_bar(from, to, span, y, valve_height - 1, valve_color(valve)))
    }
  }

  lane
}

fn draw_bar(from: Int, to: Int, span: F64, y: F64, height: F64, color: Str) -> Html {
  x = number(x_of(from, span))
  width = number(x_of(to - from, span))
  "<rect x='{x}' width='{width}' y='{y}' height='{height}' fill='{color}'/>"
}

data Bar { stroke: Stroke, from: Int, to: Int }

fn bars(fires_at: CycleAngle) -> List<Bar> {
  Stroke.all.flat_map(stroke => {
    pieces(fires_at + stroke.start, half_turn).map(((from, to)) => Bar { stroke, from, to })
  })
}

// A bar that runs off the end of the strip goes on at its start.
fn pieces(start: Int, length: Int) -> List<(Int, Int)> {
  from = within_cycle(start)
  to = from + length
  if to > cycle { [(from, cycle), (0, to - cycle)] } else { [(from, to)] }
}

fn legend(end: F64) -> Html {
  entry_width = 104.0
  var legend: Html = ""
  for at, stroke in [Stroke.draw_in, :squeeze, :burn, :expel] {
    entry: Html = """
      <rect y='-12' width='14' height='14' rx='3' fill='{stroke_color(stroke)}'/>
      <text x='21' font-size='15'>{stroke.label}</text>
      """
    legend.add(place(end - entry_width * F64(4 - at), 29, entry))
  }

  legend
}

fn valve_key() -> Html {
  var key: Html = ""
  for at, valve in Valve.all {
    entry: Html = """
      <rect y='-8' width='28' height='{valve_height - 1}' fill='{valve_color(valve)}'/>
      <text x='35' font-size='15'>{valve} open</text>
      """
    key.add(place(160 * F64(at), 0, entry))
  }

  key
}
