import ./angles { Degrees }
import ./choice
import ./engines { CylinderLine, engine_with }
import ./models { DrawnCrank, card, tops_of }

test "counts the ways to fire, as a power once there are too many to write" {
  (size, expected) = each((1, "no other order."), (40, "549,755,813,888 ways"), (41, "2^40 ways"))
  tops = List.filled<TurnAngle>(size, 0)
  expect others_section(tops, firing.most_even(tops), 0).starts_with("This crank allows {expected}")
}

fn chosen_with(tops: [TurnAngle], order: Str) -> List<CycleAngle> {
  cylinders = tops.map(top => CylinderLine { angle: Degrees.units(top) })
  choice.choose(engine_with(cylinders, settings: "order {order}"))
}

// Does as a teacher would with each just-as-even line: gives the order that it says, and then goes
// on from that report.
fn check_listed_orders(tops: [TurnAngle]) {
  var chosen = firing.most_even(tops)
  for _ in 0..2 {
    for line in others_section(tops, chosen, 20).lines() {
      tie = line.strip_prefix("  Just as even: ") else {
        expect not line.contains("use order")
        continue
      }

      (listed, hint) = tie.cut_text(" (use order ")
      (own_order, _) = listed.cut(',')
      chosen = chosen_with(tops, own_order)
      if hint is some(order) {
        expect summary(chosen) != listed
        chosen = chosen_with(tops, order.trim_suffix(")"))
      }

      expect summary(chosen) == listed
    }
  }
}

test "every timing that's just as even can be had by the order that its line gives" (
  crank: DrawnCrank,
) {
  check_listed_orders(tops_of(crank))
}

test "so can those of every crank with up to four cylinders at eighths of a turn" {
  crank: DrawnCrank = List.filled_by(each(0..=3), _ => :eighth(each(0..8)))
  check_listed_orders(tops_of(crank))
}

test "valve timing prints exactly, without trailing zeros" {
  expect cam_section(card(28, 72, 78, 30)) == """
    Valve timing, in degrees after a cylinder's own spark
      Intake opens at 332° and closes at 612°: duration 280°, centerline 112° after top
      Exhaust opens at 102° and closes at 390°: duration 288°, centerline 114° before top
      Overlap 58°, lobe separation 113°

    """

  expect cam_section(card(45.1, 80, 85, 45)) == """
    Valve timing, in degrees after a cylinder's own spark
      Intake opens at 314.9° and closes at 620°: duration 305.1°, centerline 107.45° after top
      Exhaust opens at 95° and closes at 405°: duration 310°, centerline 110° before top
      Overlap 90.1°, lobe separation 108.725°

    """
}

test "valves that are never open together have an overlap of 0°" {
  expect cam_section(card(-16, 25, 28.5, -19)) == """
    Valve timing, in degrees after a cylinder's own spark
      Intake opens at 376° and closes at 565°: duration 189°, centerline 110.5° after top
      Exhaust opens at 151.5° and closes at 341°: duration 189.5°, centerline 113.75° before top
      Overlap 0°, lobe separation 112.125°

    """

  expect cam_section(card(-45, 135, 135, -45)) == """
    Valve timing, in degrees after a cylinder's own spark
      Intake opens at 405° and closes at 675°: duration 270°, centerline 180° after top
      Exhaust opens at 45° and closes at 315°: duration 270°, centerline 180° before top
      Overlap 0°, lobe separation 180°

    """

  expect cam_section(card(0, 0, 0, 0)) == """
    Valve timing, in degrees after a cylinder's own spark
      Intake opens at 360° and closes at 540°: duration 180°, centerline 90° after top
      Exhaust opens at 180° and closes at 360°: duration 180°, centerline 90° before top
      Overlap 0°, lobe separation 90°

    """
}

test "a centerline that passes the top has a minus sign, even within a degree of it" {
  expect cam_section(card(-45, -45, -45, 135).with_advance(-0.1)) == """
    Valve timing, in degrees after a cylinder's own spark
      Cam retarded 0.1°
      Intake opens at 405.1° and closes at 495.1°: duration 90°, centerline 90.1° after top
      Exhaust opens at 225.1° and closes at 495.1°: duration 270°, centerline -0.1° before top
      Overlap 90°, lobe separation 45°

    """
}

test "any chart can be printed, and names every valve once" (cam: Cam, timing: List<CycleAngle>) {
  var intakes = List<Int>(), exhausts = List<Int>()
  for stop in chart_section(cam, timing).lines()[1..] {
    (_, some(lists)) = stop.cut_text(": intake ") else panic("a stop has two lists")
    (intake, some(exhaust)) = lists.cut_text(", exhaust ") else panic("a stop has two lists")
    intakes.append(intake.words().filter_map(word => word.to_int()))
    exhausts.append(exhaust.words().filter_map(word => word.to_int()))
  }

  numbers = List.filled_by(timing.size, at => at + 1)
  expect intakes.sorted() == numbers and exhausts.sorted() == numbers
}
