// The text that the command prints.
import printf
import ./angles { CycleAngle, TurnAngle }
import ./cam { Cam, Valve }
import ./chart { Setting }
import ./choice { Refusal }
import ./engine { Engine }
import ./firing { Spark }
import ./firing_order
import ./ranking
import ./shake
import ./wording { advance_text, measure, rpm_text, summary }

// Returns the whole report, with up to `others` of the timings that weren't chosen.
pub fn write(engine: Engine, timing: [CycleAngle], others: Size) -> Text {
  var sections: List<Text> = [
    heading(engine),
    firing_section(timing),
    others_section(engine.tops(), timing, others),
    shake_section(engine),
  ]
  if engine.cam is some(cam) {
    sections.push(cam_section(cam))
    sections.push(chart_section(cam, timing))
  }

  sections.join("\n")
}

fn heading(engine: Engine) -> Text {
  count = engine.cylinders.size.with_noun("cylinder", "cylinders")
  "{printf.replace_control_chars(engine.name)}, {count}\n"
}

fn firing_section(timing: [CycleAngle]) -> Text {
  gaps = firing.gaps(timing)
  var text = "Firing order {summary(timing)}\n"
  text.add(table_row(["cylinder", "fires at", "then waits"]))
  for at, spark in firing.sparks(timing) {
    text.add(table_row(["{spark.cylinder + 1}", angles.show(spark.time), angles.show(gaps[at])]))
  }

  text
}

// Lists up to `wanted` of the timings that weren't chosen.
fn others_section(tops: [TurnAngle], chosen: [CycleAngle], wanted: Size) -> Text {
  if tops.size == 1 { return "This crank allows no other order.\n" }

  count = if tops.size <= 40 { (1 << (tops.size - 1)).with_commas() } else { "2^{tops.size - 1}" }
  var text = "This crank allows {count} ways to fire.\n"
  others = ranking.most_even_first(tops, wanted + 1).filter(timing => timing != chosen)
  least_unevenness = firing.unevenness(chosen)
  for timing in others.first_items(wanted) {
    if firing.unevenness(timing) == least_unevenness {
      text.add("  Just as even: {summary(timing)}{order_hint(tops, timing)}\n")
    } else {
      text.add("  Less even:    {summary(timing)}\n")
    }
  }

  text
}

// This only speaks up if giving the order as it's listed would get another timing.
fn order_hint(tops: [TurnAngle], timing: [CycleAngle]) -> Text {
  order = firing_order.rotation_needed(tops, timing) else return ""
  " (use order {firing_order.write(order)})"
}

fn shake_section(engine: Engine) -> Text {
  model = shake.Model(engine)
  var text = "Leftover shake at {rpm_text(engine)}, where one piston alone pulls"
    + " {measure(model.one_piston())} N\n"
  text.add(" ".repeat(26) + table_row(["force, N", "rocking, Nm"]))
  for part in shake.Part.all {
    peak = model.peak(part)
    text.add("  {part.label.pad_end(24)}{table_row([measure(peak.force), measure(peak.rocking)])}")
  }

  text
}

fn cam_section(cam: Cam) -> Text {
  advance_line = if advance_text(cam) is some(text) { "\n  {text}" } else { "" }
  """
    Valve timing, in degrees after a cylinder's own spark{advance_line}
      Intake {opening_text(cam, :intake)} after top
      Exhaust {opening_text(cam, :exhaust)} before top
      Overlap {angles.show(cam.overlap())}, lobe separation {angles.show(cam.lobe_separation())}

    """
}

fn opening_text(cam: Cam, valve: Valve) -> Text {
  "opens at {angles.show(cam.opens_at(valve))} and closes at {angles.show(cam.closes_at(valve))}:"
    + " duration {angles.show(cam.duration(valve))}, centerline {angles.show(cam.centerline(valve))}"
}

fn chart_section(cam: Cam, timing: [CycleAngle]) -> Text {
  sparks_at = firing.sparks(timing).group_by(spark => spark.time)
  stops = chart.settings(cam, timing).chunks_by(setting => setting.time).map(stop => {
    time = stop[0].time
    landmark = if sparks_at.get(time) is some(sparks) { ", as {firing_text(sparks)}" } else { "" }
    "  At {angles.show(time)}{landmark}: {to_set(stop, :intake)}, {to_set(stop, :exhaust)}\n"
  })

  "Set the valves in {stops.size.with_noun("stop", "stops")}\n{stops.join("")}"
}

fn firing_text(sparks: [Spark]) -> Text {
  numbers = sparks.map(spark => "{spark.cylinder + 1}").join("+")
  "{numbers} {if sparks.size == 1 { "fires" } else { "fire" }}"
}

fn to_set(stop: [Setting], valve: Valve) -> Text {
  numbers = stop.filter(setting => setting.valve == valve).map(setting => "{setting.cylinder + 1}")
  if numbers.is_empty() { "{valve} none" } else { "{valve} {numbers.join(" ")}" }
}

pub fn refusal_text(refusal: Refusal) -> Text {
  match refusal {
    :impossible(best) => "this crank can't fire in that order. Try {summary(best)}"
    :less_even(asked, best) => "{summary(asked)}, is less even than {summary(best)}"
  }
}

fn table_row(cells: [Text]) -> Text { cells.map(cell => " " + cell.pad_start(11)).join("") + "\n" }
