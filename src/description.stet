// Reads the text in which a teacher describes an engine. README.md gives the format.
import ./angles { Degrees, TurnAngle, within_turn }
import ./cam { Advance, Cam, CardAngle, Lobe, Tenths }
import ./engine { Amount, Cylinder, Engine, Name, Number, Row, are_apart, can_turn, first_repeat }
import ./firing_order { Order }

// `line` is none if the mistake is in the description as a whole.
pub data Mistake { line: Int?, message: Text }

// A mistake whose line the caller knows.
data BadLine { message: Text }

// A value and its line, for a check that has to wait until every line has been read.
data AtLine<T> { value: T, line: Int }

// What the lines so far have said.
data Draft {
  name: Name = "Engine",
  stroke: Amount? = none,
  piston_mass: Amount = 500,
  rpm: Amount = 3000,
  row_spacing: Amount = 100,
  cylinders: List<AtLine<Cylinder>> = [],
  order: AtLine<Text>? = none,  // to be read once the cylinders are known
  intake: Lobe? = none,
  exhaust: Lobe? = none,
  advance: AtLine<Advance>? = none,  // to be checked once the cam is known
  keywords: Set<Text> = Set(),
}

pub fn parse(text: Str) -> Engine {
  claim if succeeds { are_apart(result.cylinders) }

  var draft = Draft {}
  for index, line in text.trim_prefix("\u{feff}").lines() {
    (content, _) = line.cut('#')
    draft.read_line(content.trim(), index + 1) catch bad {
      fail Mistake { line: index + 1, message: bad.message }
    }
  }

  draft.finish()
}

fn Draft.read_line(edit self, content: Str, line: Int) {
  keyword = content.words().first() else return
  value = content.trim_prefix(keyword).trim()
  if keyword != "cylinder" and @keywords.has(keyword) { fail given_twice(keyword) }
  @keywords.add(keyword)

  match keyword {
    "name" => @name = parse_name(value)
    "stroke" => @stroke = parse_amount(keyword, value)
    "piston" => @piston_mass = parse_amount(keyword, value)
    "rpm" => @rpm = parse_amount(keyword, value)
    "spacing" => @row_spacing = parse_amount(keyword, value)
    "order" => @order = AtLine { value, line }
    "intake" => @intake = parse_lobe(keyword, value)
    "exhaust" => @exhaust = parse_lobe(keyword, value)
    "advance" => @advance = AtLine { value: parse_advance(value), line }
    "cylinder" => {
      cylinder = parse_cylinder(value, @cylinders.size + 1)
      @cylinders.push(AtLine { value: cylinder, line })
    }
    else => fail unknown(
      keyword,
      "name, stroke, piston, rpm, spacing, order, intake, exhaust, advance or cylinder",
    )
  }
}

fn Draft.finish(self) -> Engine {
  stroke = @stroke else fail Mistake { line: none, message: "the stroke is missing" }
  if @cylinders.is_empty() {
    fail Mistake { line: none, message: "there are no cylinders" }
  }

  cylinders = @cylinders.map(cylinder => cylinder.value)
  if cylinders.find_where(cylinder => not can_turn(cylinder.rod, stroke)) is some(index) {
    message = "the rod has to be longer than half the stroke, or the crank can't turn"
    fail Mistake { line: @cylinders[index].line, message }
  }

  // This comes before the order, which a line that was pasted twice spoils too.
  if first_repeat(cylinders) is some((earlier, later)) {
    message = "cylinder {later + 1} is in the same place as cylinder {earlier + 1}"
    fail Mistake { line: @cylinders[later].line, message }
  }

  var order: Order? = none
  if @order is some(asked) {
    message = "the order has to name each cylinder once, as in 1-3-4-2"
    order = firing_order.parse(asked.value, cylinders.size)
      else fail Mistake { line: asked.line, message }
  }

  Engine {
    name: @name,
    stroke,
    piston_mass: @piston_mass,
    rpm: @rpm,
    row_spacing: @row_spacing,
    cylinders,
    order,
    cam: @cam(),
  }
}

fn Draft.cam(self) -> Cam? {
  if @intake is none and @exhaust is none {
    advance = @advance else return none
    message = "advance needs a cam, with an intake line and an exhaust line"
    fail Mistake { line: advance.line, message }
  }

  intake = @intake else fail Mistake { line: none, message: "the cam's intake line is missing" }
  exhaust = @exhaust else fail Mistake { line: none, message: "the cam's exhaust line is missing" }
  card = Cam { intake, exhaust }
  advance = @advance else return card
  card.with_advance(advance.value) catch open {
    message = "this advance would leave the {open.valve} valve open at the spark"
    fail Mistake { line: advance.line, message }
  }
}

fn parse_name(text: Str) -> Name {
  Name.of(text) else fail BadLine { message: "the name is missing (a # begins a comment)" }
}

// Reads fields such as "angle=45 crank=90 rod=150 row=2".
fn parse_cylinder(text: Str, default_row: Row) -> Cylinder {
  fields = parse_fields(text, ["angle", "crank", "rod", "row"], "rod=150")
  Cylinder {
    angle: parse_direction("angle", required(fields, "cylinder", "angle")),
    crank: parse_direction("crank", required(fields, "cylinder", "crank")),
    rod: parse_amount("rod", required(fields, "cylinder", "rod")),
    row: if fields.get("row") is some(row) { parse_row(row) } else { default_row },
  }
}

// Reads fields such as "opens=28 closes=72".
fn parse_lobe(valve: Str, text: Str) -> Lobe {
  fields = parse_fields(text, ["opens", "closes"], "opens=28")
  Lobe {
    opens: parse_card_angle("opens", required(fields, valve, "opens")),
    closes: parse_card_angle("closes", required(fields, valve, "closes")),
  }
}

fn parse_fields(text: Str, keys: [Str], example: Str) -> Map<Text, Text> {
  require keys.size >= 2

  var fields = Map<Text, Text>()
  for word in text.words() {
    (key, some(value)) = word.cut('=') else fail unknown(word, "a field such as {example}")
    if not keys.has(key) {
      fail unknown(key, "{keys[..keys.size - 1].join(", ")} or {keys[keys.size - 1]}")
    }

    if fields.has(key) { fail given_twice(key) }
    fields[key] = value
  }

  fields
}

fn required(fields: Map<Text, Text>, owner: Str, key: Str) -> Text {
  fields.get(key) else fail BadLine { message: "the {owner}'s {key} is missing" }
}

fn parse_card_angle(name: Str, text: Str) -> CardAngle {
  if Tenths.read(text) is some(degrees) and CardAngle.of(degrees) is some(angle) { return angle }
  fail invalid(name, "degrees from -45 to 135, with at most one decimal")
}

fn parse_advance(text: Str) -> Advance {
  if Tenths.read(text) is some(degrees) and Advance.of(degrees) is some(advance) { return advance }
  fail invalid("advance", "degrees from -60 to 60, with at most one decimal")
}

fn parse_direction(name: Str, text: Str) -> TurnAngle {
  degrees = Degrees.read(text) else fail invalid(name, "degrees, with at most three decimals")
  within_turn(degrees.units)
}

fn parse_amount(name: Str, text: Str) -> Amount {
  if Number.read(text) is some(number) and number > 0 { return number }
  fail invalid(name, "a number above 0, with at most three decimals")
}

fn parse_row(text: Str) -> Row {
  if text.to_int() is some(row) and row >= 1 { return row }
  fail invalid("row", "a whole number from 1 up")
}

fn given_twice(name: Str) -> BadLine { BadLine { message: "{name} is given twice" } }

fn invalid(name: Str, expected: Str) -> BadLine {
  BadLine { message: "{name} has to be {expected}" }
}

fn unknown(word: Str, expected: Str) -> BadLine {
  BadLine { message: "expected {expected}, but found \"{word}\"" }
}
