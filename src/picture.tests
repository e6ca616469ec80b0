import ./description
import ./firing

test "any engine can be drawn, at any speed" (engine: Engine, start: CycleAngle, seconds: u8?) {
  player = Player { start, loop_seconds: seconds.map(whole => F64(whole) + 0.001) }
  svg = draw(engine, firing.most_even(engine.tops()), player)
  expect svg.ends_with("</svg>\n") and svg.count("class='arrow'") == 2
  expect svg.contains(">Valve timing<") == (engine.cam is not none)
  expect svg.contains(">Cam ") == (engine.cam is some(cam) and cam.advance != 0)
  expect svg.contains("<animate") == (seconds is not none)
}

// Returns the font size at which the whole of this name is drawn.
fn name_size(name: Str) -> F64 {
  engine = description.parse("name {name}\nstroke 80\ncylinder angle=0 crank=0 rod=140")
  svg = draw(engine, [0], Player { start: 0, loop_seconds: none })
  (_, some(rest)) = svg.cut_text("<text x='24' y='48' font-size='") else panic("there's no heading")
  (size, some(shown)) = rest.cut_text("' font-weight='700'>") else panic("the heading isn't bold")
  expect shown.starts_with("{name}</text>")
  size.to_float() else panic("the size isn't a number")
}

// The picture's width, less its two margins.
const room = 1452.0

// Widths are in font sizes, as Chromium measures them in DejaVu Sans Bold.
test "a long name in capitals fits in the picture" {
  (name, name_width) = each(
    (
      "MERCEDES-BENZ OM 617 AND BMW M20 WORKSHOP COMPARISON, AUTO MECHANICS ROOM B, MR WOMACK",
      61.7,
    ),
    ("W".repeat(50), 55.2),
  )
  expect name_size(name) * name_width <= room
}
