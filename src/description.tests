import ./angles { degree }
import ./models { card }

const twin = """
  name  A twin   # with a comment
  stroke 80.5

  cylinder angle=-22.5 crank=0 rod=150
  cylinder rod=160 row=1 crank=450 angle=22.5
  """

fn mistake_in(text: Str) -> Text {
  _ = parse(text) catch mistake { return "{mistake.line else 0}: {mistake.message}" }
  "no mistake"
}

test "reads an engine, and fills in what's left out" {
  expect parse(twin) == Engine {
    name: "A twin",
    stroke: 80.5,
    piston_mass: 500,
    rpm: 3000,
    row_spacing: 100,
    cylinders: [
      Cylinder { angle: 337_500, crank: 0, rod: 150, row: 1 },
      Cylinder { angle: 22_500, crank: 90 * degree, rod: 160, row: 1 },
    ],
  }
}

test "reads the settings, and gives a cylinder a row of its own by default" {
  engine = parse("{twin}\npiston 320\nrpm 6000\nspacing 90\ncylinder angle=0 crank=0 rod=150")
  expect engine.piston_mass == 320 and engine.rpm == 6000 and engine.row_spacing == 90
  expect engine.cylinders[2].row == 3
}

test "reads a file that was saved on Windows" {
  expect parse("\u{feff}" + twin.replace("\n", "\r\n")) == parse(twin)
}

test "a rod has to be longer than half the stroke, wherever the stroke is given" {
  expect mistake_in("cylinder angle=0 crank=0 rod=40\nstroke 80")
    == "1: the rod has to be longer than half the stroke, or the crank can't turn"
  expect mistake_in("cylinder angle=0 crank=0 rod=40.001\nstroke 80") == "no mistake"
  expect mistake_in("{twin}\n\ncylinder angle=0 crank=0 rod=40.25").starts_with("7: the rod has to")
}

test "the first cylinder that's in an earlier one's place is reported, even before a stale order" {
  repeats = """
    stroke 80
    cylinder angle=-45 crank=0 rod=140 row=3
    cylinder angle=45 crank=0 rod=140 row=3
    cylinder angle=315 crank=180 rod=150
    cylinder angle=45 crank=0 rod=140 row=3
    """
  expect mistake_in(repeats + each("", "\norder 1-2"))
    == "4: cylinder 3 is in the same place as cylinder 1"
}

// There are few places, so that they often repeat. Two of the directions are a hair apart.
data Placed { direction: Few, turns: i8, row: Few?, crank: u8, rod: u8 }
type Few = Int where 1 <= it <= 3

test "an engine is refused just when two of its cylinders are in one place" (
  first: Placed,
  others: List<Placed>,
) {
  var text = "stroke 1", places = List<(Int, Int)>(), mistakes = List<Text>()
  for at, drawn in [first] + others {
    angle = Degrees.units([0, 1, 315 * degree][drawn.direction - 1] + Int(drawn.turns) * 360_000)
    text.add("\n\ncylinder angle={angle} crank={drawn.crank} rod={Int(drawn.rod) + 1}")
    if drawn.row is some(row) { text.add(" row={row}") }

    place = (drawn.row else (at + 1), drawn.direction)
    if places.find(place) is some(earlier) {
      mistakes.push(
        "{2 * at + 3}: cylinder {at + 1} is in the same place as cylinder {earlier + 1}"
      )
    }

    places.push(place)
  }

  expect mistake_in(text) == (mistakes.first() else "no mistake")
}

test "an order names each cylinder once" {
  expect parse("order 2 - 1\n{twin}").order == [[1], [0]]
  expect parse("order 1+2\n{twin}").order == [[0, 1]]
  expect mistake_in("order {each("", "1", "1-1", "1-2-3", "0-1", "1-2-", "1 2", "1-2-1")}\n{twin}")
    == "1: the order has to name each cylinder once, as in 1-3-4-2"
}

test "a name line with nothing before its comment or its end is a mistake" {
  line = each("name #3 test stand", "name", "name#3", "name \t", "name \u{a0}\u{200b} # hidden")
  expect mistake_in("stroke 80\n{line}\ncylinder angle=0 crank=0 rod=140")
    == "2: the name is missing (a # begins a comment)"
}

test "says what's wrong, and where" {
  expect mistake_in("") == "0: the stroke is missing"
  expect mistake_in("stroke 80") == "0: there are no cylinders"
  expect mistake_in("stroke 80\nstroke 90") == "2: stroke is given twice"
  expect mistake_in("\nbore 80").starts_with("2: expected name, stroke, ")
  expect mistake_in("cylinder angle=0 crank=0") == "1: the cylinder's rod is missing"
  expect mistake_in("cylinder rod=1 rod=2") == "1: rod is given twice"
  expect mistake_in("cylinder 0") == "1: expected a field such as rod=150, but found \"0\""
  expect mistake_in("cylinder pin=0") == "1: expected angle, crank, rod or row, but found \"pin\""
  expect mistake_in("cylinder angle=up")
    == "1: angle has to be degrees, with at most three decimals"
  expect mistake_in("cylinder angle=0 crank=0 rod=9 row=0")
    == "1: row has to be a whole number from 1 up"
  expect mistake_in("rpm {each("", "0", "-1", "0.0001", "nan", "1e99", "80 mm")}")
    == "1: rpm has to be a number above 0, with at most three decimals"
}

const cam_lines = "intake opens=28 closes=72\nexhaust opens=78 closes=30"

test "reads a cam, with its lines and fields in either order" {
  expect parse("exhaust closes=-45 opens=135\n{twin}\nintake opens=-0.1 closes=72.50").cam
    == Cam { intake: Lobe { opens: -0.1, closes: 72.5 }, exhaust: Lobe { opens: 135, closes: -45 } }
}

test "a cam's numbers are from -45 to 135, with one decimal at most" {
  valve = each("intake", "exhaust")
  (key, other) = each(("opens", "closes"), ("closes", "opens"))
  number = each("-45.1", "135.1", "28.25", "388", "", "early", "28°", "1e99")
  expect mistake_in("\n{valve} {other}=0 {key}={number}")
    == "2: {key} has to be degrees from -45 to 135, with at most one decimal"
}

test "says what's wrong with a cam's line" {
  valve = each("intake", "exhaust")
  expect mistake_in("{valve} closes=1") == "1: the {valve}'s opens is missing"
  expect mistake_in("{valve} opens=1") == "1: the {valve}'s closes is missing"
  expect mistake_in("{valve} opens=1 closes=2 opens=1") == "1: opens is given twice"
  expect mistake_in("{valve} lift=9") == "1: expected opens or closes, but found \"lift\""
  expect mistake_in("{valve} 28 72") == "1: expected a field such as opens=28, but found \"28\""
  expect mistake_in("{cam_lines}\n{valve} opens=1 closes=2") == "3: {valve} is given twice"
}

test "half a cam is refused, and the missing line is named" {
  (given, missing) = each(("intake", "exhaust"), ("exhaust", "intake"))
  expect mistake_in("{twin}\n{given} opens=10 closes=50")
    == "0: the cam's {missing} line is missing"
}

test "reads an advance, before or after its cam" {
  (text, advance) =
    each(("4", Advance(4)), ("-18.50", Advance(-18.5)), ("60", Advance(60)), ("-60", Advance(-60)))
  description = each("advance {text}\n{twin}\n{cam_lines}", "{twin}\n{cam_lines}\nadvance {text}")
  expect parse(description)
    == Engine { ..parse(twin), cam: Cam { ..card(28, 72, 78, 30), advance } }
}

test "an advance of 0 is the same as none" {
  expect parse("{twin}\n{cam_lines}\nadvance {each("0", "-0", "0.0")}")
    == parse("{twin}\n{cam_lines}")
}

test "an advance is from -60 to 60, with one decimal at most" {
  number = each("-60.1", "60.1", "4.25", "", "early", "4°", "4 5", "by=4", "1e99")
  expect mistake_in("{cam_lines}\nadvance {number}")
    == "3: advance has to be degrees from -60 to 60, with at most one decimal"
}

test "an advance comes once, and needs a whole cam" {
  expect mistake_in("advance 4\n{cam_lines}\nadvance 4") == "4: advance is given twice"
  expect mistake_in("\nadvance {each(4, 0)}\n{twin}")
    == "2: advance needs a cam, with an intake line and an exhaust line"
  expect mistake_in("advance 4\n{twin}\nintake opens=10 closes=50")
    == "0: the cam's exhaust line is missing"
}

test "an advance that leaves a valve open at the spark is refused, at its line" {
  engine = "{twin}\nintake opens=0 closes=130\nexhaust opens=125 closes=0"
  expect mistake_in("advance {each(55, -50)}\n{engine}") == "no mistake"
  expect mistake_in("advance 55.1\n{engine}")
    == "1: this advance would leave the exhaust valve open at the spark"
  expect mistake_in("advance -50.1\n{engine}")
    == "1: this advance would leave the intake valve open at the spark"
}

test "a damaged description is read or refused, and never panics" (position: u16, new_byte: u8?) {
  var bytes = concat([twin, "\n", cam_lines, "\nadvance -18.5"])
  index = Int(position) % bytes.size
  if new_byte is some(byte) { bytes[index] = byte } else { bytes.truncate(index) }
  _ = mistake_in(bytes.utf8_lossy())
}
