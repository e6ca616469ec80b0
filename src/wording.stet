// The words and numbers that the report and the picture both show, so that they agree.
import ./angles { CycleAngle }
import ./cam { Cam, to_angle }
import ./engine { Engine }
import ./firing
import ./firing_order

pub fn summary(timing: [CycleAngle]) -> Text {
  "{firing_order.write(firing_order.as_fired(timing))}, {spacing_text(timing)}"
}

// Gaps within a degree of each other come from rounded angles, such as a seventh of a turn. Other
// uneven gaps are listed in full, since two timings may differ in nothing else.
fn spacing_text(timing: [CycleAngle]) -> Text {
  gaps = firing.gaps(timing)
  sorted = gaps.sorted()
  (shortest, longest) = (sorted[0], sorted[sorted.size - 1])
  if shortest == longest { return "evenly every {angles.show(shortest)}" }
  if longest - shortest < angles.degree {
    return "almost evenly, every {angles.show(shortest)} to {angles.show(longest)}"
  }

  "with gaps of {gaps.map(gap => angles.show(gap)).join(" ")}"
}

pub fn rpm_text(engine: Engine) -> Text {
  "{engine.rpm.text().without_trailing_zeros().with_commas()} rpm"
}

pub fn measure(value: F64) -> Text { value.to_fixed(1).with_commas() }

pub fn advance_text(cam: Cam) -> Text? {
  if cam.advance == 0 { return none }

  verb = if cam.advance > 0 { "advanced" } else { "retarded" }
  "Cam {verb} {angles.show(to_angle(cam.advance).abs())}"
}
