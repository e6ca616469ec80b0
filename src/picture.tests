import ./engines { CylinderLine, engine_with }
import ./firing

test "any engine can be drawn, at any speed" (engine: Engine, start: CycleAngle, seconds: u8?) {
  player = Player { start, loop_seconds: seconds.map(whole => F64(whole) + 0.001) }
  svg = draw(engine, firing.most_even(engine.tops()), player)
  expect svg.ends_with("</svg>\n") and svg.count("class='arrow'") == 2
  expect svg.contains(">Valve timing<") == (engine.cam is not none)
  expect svg.contains(">Cam ") == (engine.cam is some(cam) and cam.advance != 0)
  expect svg.contains("<animate") == (seconds is not none)
}

// Returns the font size at which the whole of this name is drawn.
fn name_size(name: Str) -> F64 {
  engine = engine_with([CylinderLine { rod: 140 }], settings: "name {name}")
  svg = draw(engine, [0], Player { start: 0, loop_seconds: none })
  (_, some(rest)) = svg.cut_text("<text x='24' y='48' font-size='") else panic("there's no heading")
  (size, some(shown)) = rest.cut_text("' font-weight='700'>") else panic("the heading isn't bold")
  expect shown.starts_with("{name}</text>")
  size.to_float() else panic("the size isn't a number")
}

// The picture's width, less its two margins.
const room = 1452.0

// Widths are in font sizes, as Chromium measures them in DejaVu Sans Bold.
test "a long name in capitals fits in the picture" {
  (name, name_width) = each(
    (
      "MERCEDES-BENZ OM 617 AND BMW M20 WORKSHOP COMPARISON, AUTO MECHANICS ROOM B, MR WOMACK",
      61.7,
    ),
    ("W".repeat(50), 55.2),
  )
  expect name_size(name) * name_width <= room
}

table Letter | text: Str | width: F64 {
  narrow     | "i"       | 0.343
  small_m    | "m"       | 1.042
  capital_w  | "W"       | 1.103
  omega      | "Ω"       | 0.85
  dash       | "—"       | 1.0
  widest     | "Œ"       | 1.167
}

test "a name of any length fits, even if it's all one wide letter" (letter: Letter, more: u16) {
  count = 1 + Int(more)
  size = name_size(letter.text.repeat(count))
  expect size > 0 and size * letter.width * F64(count) <= room
}

test "a name keeps its full size up to 40 letters, and then shrinks no more than it has to" {
  count = each(1, 20, 40, 41, 86, 500)
  size = name_size("Œ".repeat(count))
  expect if count <= 40 { size == 30 } else { 0.95 * room < size * 1.167 * F64(count) <= room }
}
