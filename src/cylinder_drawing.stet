// Draws one cylinder upright, with the crank's center at the origin. As in all SVG, y points down.
// The bore is always 80 units, and the linkage is sized to suit.
import markup
import ./angles { CycleAngle, cycle, degree, half_turn, turn, within_cycle }
import ./animation { Player, Rhythm }
import ./cam { Cam, Valve, full_lift }
import ./linkage { Linkage }
import ./palette { stroke_color }
import ./strokes
import ./svg { number }

pub const half_width = 50.0  // to the outside of the cylinder's wall
pub const wall_overhang = 10.0  // how far the wall goes below the piston pin's lowest point
const crown_height = 26.0  // above the piston's pin
const chamber_height = 16.0  // left above the piston at its top, which is more than a valve drops
const valve_travel = 12.0
const spring_height = 26.0
const head_height = 68.0  // to the tops of the valves

// The spark is drawn for longer than a real one lasts, or it would fall between two screen frames.
const spark_length = 30 * degree

pub data Drawing { player: Player, linkage: Linkage, cam: Cam, fires_at: CycleAngle }

// The height of the underside of the head.
fn deck(linkage: Linkage) -> F64 { linkage.height(0) + crown_height + chamber_height }

pub fn full_height(linkage: Linkage) -> F64 { deck(linkage) + head_height }

// The walls, the gas and the head, which go behind the crank.
pub fn Drawing.housing(self) -> Html {
  top = deck(@linkage)
  length = top - @linkage.height(half_turn) + wall_overhang
  """
    <g transform='translate(0 {number(-top)})'>
    <rect x='{-half_width}' width='{2 * half_width}' height='{number(length)}' fill='url(#casting)'/>
    <rect x='-40' width='80' height='{number(length + 2)}' fill='#0b1018'/>
    {@gas()}<use href='#head'/>{@valve(:intake)}{@valve(:exhaust)}{@spark()}
    </g>
    """
}

// The rod is one rigid shape that swings from the piston's pin, so it can't stretch between frames.
pub fn Drawing.piston_and_rod(self) -> Html {
  claim before Player.animate(_, property, _, _, _) { property is :rotate | :translate }

  length = number(@linkage.rod)
  rod: Html = """
    <g class='rod'><path d='M-6 0L-9 {length}H9L6 0z'/><circle r='11'/>
    <circle class='big-end' cy='{length}' r='17'/><path class='web' d='M0 0V{length}'/></g>
    """
  rhythm = Rhythm { from: @fires_at, period: turn, step: 3 * degree }
  swinging = @player.animate(:rotate, rhythm, turned => number(-@linkage.lean(turned), 3), rod)
  @player.animate(
    :translate,
    rhythm,
    turned => "0 {number(-@linkage.height(turned))}",
    "{swinging}<use class='piston' href='#piston'/>",
  )
}

fn Drawing.gas(self) -> Html {
  // It reaches a little way behind the piston, so that no seam shows.
  filling = @player.animate(
    :scale,
    Rhythm { from: @fires_at, period: turn, step: 6 * degree },
    turned => "1 {number(deck(@linkage) - @linkage.height(turned) - crown_height + 3)}",
    "<rect x='-40' width='80' height='1'/>",
  )

  @player.animate(:fill, @over_cycle(10), gas_color, filling)
}

// The charge glows just after the spark, and mustn't begin to in the last key frame.
fn gas_color(phase: Int) -> Text {
  if phase < spark_length { return "#ffb52e" }
  if phase == cycle { return stroke_color(:squeeze) }
  stroke_color(strokes.stroke_at(phase))
}

// The intake is on the left, and the exhaust is its mirror image.
fn Drawing.valve(self, valve: Valve) -> Html {
  corners: List<CycleAngle> = [
    @cam.opens_at(valve),
    @cam.peaks_at(valve),
    within_cycle(@cam.closes_at(valve)),
  ]
  rhythm = Rhythm { ..@over_cycle(10), corners }
  color = stroke_color(strokes.stroke_at(valve.stroke_start))
  flow = @player.animate(
    :opacity,
    rhythm,
    phase => number(@opening(valve, phase).sqrt()),
    "<use href='#port' stroke='{color}'/>",
  )
  spring = @player.animate(
    :scale,
    rhythm,
    phase => "1 {number(1 - @opening(valve, phase) * valve_travel / spring_height)}",
    "<use href='#spring'/>",
  )
  stem = @player.animate(
    :translate,
    rhythm,
    phase => "0 {number(@opening(valve, phase) * valve_travel)}",
    "<use class='{valve}' href='#valve'/>",
  )

  side = if valve is :intake { 1 } else { -1 }
  "<g transform='scale({side} 1)'>{flow}<g transform='translate(-22 -38)'>{spring}</g>{stem}</g>"
}

fn Drawing.opening(self, valve: Valve, phase: Int) -> F64 {
  F64(@cam.lift(valve, within_cycle(phase))) / F64(full_lift)
}

// The last key frame is dark, or the spark would fade in before the top.
fn Drawing.spark(self) -> Html {
  @player.animate(
    :opacity,
    @over_cycle(10),
    phase => if phase < spark_length { "1" } else { "0" },
    "<use class='spark' href='#spark'/>",
  )
}

fn Drawing.over_cycle(self, step_degrees: Int) -> Rhythm {
  Rhythm { from: @fires_at, period: cycle, step: step_degrees * degree }
}
