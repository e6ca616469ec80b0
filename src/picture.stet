// Puts the whole SVG picture together.
import markup
import ./angles { CycleAngle }
import ./animation { Player, number, place }
import ./cutaway
import ./engine { Engine }
import ./firing
import ./strip

const shapes: Html = embed "shapes.svg"

const width = 1200.0
const margin = 24.0
const heading_height = 96.0

pub fn draw(engine: Engine, timing: [CycleAngle], player: Player) -> Text {
  (slices, slices_height) = cutaway.draw(engine, timing, player, width - 2 * margin)
  strip_y = heading_height + slices_height + margin / 2
  (firing_strip, strip_height) = strip.draw(timing, player, width - 2 * margin)
  height = number(strip_y + strip_height + margin)
  svg: Html = """
    <svg xmlns='http://www.w3.org/2000/svg' viewBox='0 0 {width} {height}' role='img'
    style='background: #111823'>
    <title>{engine.name}</title>
    {shapes}<rect width='100%' height='100%' fill='#111823'/>
    <text x='{margin}' y='48' font-size='30' font-weight='700'>{engine.name}</text>
    <text x='{margin}' y='76' font-size='17' class='dim'>Firing order {firing.order_text(timing)}</text>
    {place(margin, heading_height, slices)}{place(margin, strip_y, firing_strip)}</svg>

    """
  svg.xml()
}
