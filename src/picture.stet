// Puts the whole SVG picture together: the cutaway, the dials on its right and the strip below.
// With a cam, the strip makes room for the valve timing diagram.
import markup
import ./angles { CycleAngle }
import ./animation { Player }
import ./cutaway
import ./diagram
import ./dial { Dial }
import ./engine { Engine }
import ./shake
import ./strip
import ./svg { number, place }
import ./wording

const shapes: Html = embed "shapes.svg"

const width = 1500.0
const margin = 24.0
const gutter = 12.0
const heading_height = 96.0
const dials_x = width - margin - dial.size
const dials_height = 2 * dial.size + gutter

// In font sizes, for a wide font. A name may be all bold Ws, but a firing order is mostly digits.
const widest_letter = 1.2
const average_letter = 0.7

pub fn draw(engine: Engine, timing: [CycleAngle], player: Player) -> Text {
  (slices, slices_height) = cutaway.draw(engine, timing, player, dials_x - gutter - margin)
  (footer, footer_height) = strip_and_diagram(engine, timing, player)
  body_height = max(slices_height, dials_height)
  footer_y = heading_height + body_height + gutter
  parts = [
    heading(engine, timing),
    place(margin, heading_height + (body_height - slices_height) / 2, slices),
    place(dials_x, heading_height, dials(engine, player)),
    place(margin, footer_y, footer),
  ]

  whole: Html = """
    <svg xmlns='http://www.w3.org/2000/svg' role='img' style='background: #111823'
     viewBox='0 0 {width} {number(footer_y + footer_height + margin)}'>
    <title>{engine.name}</title>
    {shapes}<rect width='100%' height='100%' fill='#111823'/>
    {Html.join(parts)}</svg>

    """
  whole.xml()
}

// Returns the drawing and its height.
fn strip_and_diagram(engine: Engine, timing: [CycleAngle], player: Player) -> (Html, F64) {
  full_width = width - 2 * margin
  cam = engine.cam else return strip.draw(timing, none, player, full_width)

  diagram_x = full_width - diagram.width
  (firing_strip, strip_height) = strip.draw(timing, cam, player, diagram_x - gutter)
  (
    "{firing_strip}{place(diagram_x, 0, diagram.draw(cam, player))}",
    max(strip_height, diagram.height),
  )
}

fn heading(engine: Engine, timing: [CycleAngle]) -> Html {
  order = "Firing order {wording.summary(timing)}"
  name_size = fitted(engine.name, 30, widest_letter)
  order_size = fitted(order, 18, average_letter)
  """
    <text x='{margin}' y='48' font-size='{name_size}' font-weight='700'>{engine.name}</text>
    <text x='{margin}' y='76' font-size='{order_size}' class='dim'>{order}</text>
    """
}

// The font size at which a line fits across the picture. It's rounded down, since a very long line
// would overrun by even a hundredth more.
fn fitted(line: Str, usual_size: F64, letter_width: F64) -> Text {
  largest = (width - 2 * margin) / (letter_width * F64(line.char_count()))
  number(min(usual_size, (100 * largest).floor() / 100))
}

fn dials(engine: Engine, player: Player) -> Html {
  model = shake.Model(engine)
  peak = model.peak()
  spike_width = model.narrowest_spike()
  force = Dial {
    title: "Shake",
    unit: "N",
    color: "#5fe3a1",
    peak: peak.force,
    yardstick: model.one_piston(),
    yardstick_label: "one piston at {wording.rpm_text(engine)}",
    spike_width,
  }.draw(player, time => model.at(time).force)

  rocking = Dial {
    title: "Rocking",
    unit: "Nm",
    color: "#ff8fc7",
    peak: peak.rocking,
    yardstick: model.one_piston() * F64(engine.row_spacing) / 1000,
    yardstick_label: "one piston, a row off center",
    spike_width,
  }.draw(player, time => model.at(time).rocking)

  "{force}{place(0, dial.size + gutter, rocking)}"
}
