// The text that the command prints.
import printf
import ./angles { CycleAngle }
import ./engine { Engine }
import ./firing

pub fn heading(engine: Engine) -> Text {
  count = engine.cylinders.size.with_noun("cylinder", "cylinders")
  "{printf.replace_control_chars(engine.name)}, {count}\n"
}

pub fn firing_section(timing: [CycleAngle]) -> Text {
  gaps = firing.gaps(timing)
  var text = "Firing order {firing.order_text(timing)}, {spacing_text(timing)}\n"
  text.add(table_row(["cylinder", "fires at", "then waits"]))
  for at, spark in firing.sparks(timing) {
    text.add(table_row(["{spark.cylinder + 1}", angles.show(spark.time), angles.show(gaps[at])]))
  }

  text
}

// Sums up the gaps between sparks.
pub fn spacing_text(timing: [CycleAngle]) -> Text {
  gaps = firing.gaps(timing).sorted()
  (shortest, longest) = (gaps[0], gaps[gaps.size - 1])
  if shortest == longest {
    "evenly every {angles.show(shortest)}"
  } else {
    "with gaps from {angles.show(shortest)} to {angles.show(longest)}"
  }
}

fn table_row(cells: [Text]) -> Text { cells.map(cell => cell.pad_start(12)).join("") + "\n" }
