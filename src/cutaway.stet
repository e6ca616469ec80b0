// Lays the engine out as slices across its crank, from front to back, each seen from the front.
import markup
import vectors { Vec2, vec2 }
import ./angles { CycleAngle, degree, radians, turn, within_turn }
import ./animation { Player, Rhythm }
import ./cam { textbook }
import ./cylinder_drawing { Drawing, full_height, half_width, wall_overhang }
import ./engine { Cylinder, Engine, Row }
import ./linkage { Linkage }
import ./svg { number, place }

// The description gives no bore. It's drawn equal to the stroke, or down to half of that where
// neighbors need the room, which the drawing does by lengthening the crank's arm.
const usual_arm = 40.0
const longest_arm = 80.0

const case_margin = 26.0   // from the crank pin's path to the crankcase
const label_offset = 22.0  // from the top of a cylinder to the middle of its number
const padding = 14.0
const caption_height = 26.0
const usual_height = 600.0
const max_columns = 8
const max_scale = 1.5

// Cylinders that are drawn together, by index, and the arm at which they clear each other.
data Slice { row: Row, cylinders: List<Size>, arm: F64 }

data Bounds { low: Vec2<F64>, high: Vec2<F64> }
data Grid { columns: Int, rows: Int, scale: F64 }

// Returns the drawing and its height.
pub fn draw(engine: Engine, timing: [CycleAngle], player: Player, width: F64) -> (Html, F64) {
  slices = slice_up(engine)
  var arm = usual_arm
  for slice in slices { arm = max(arm, slice.arm) }

  bounds = bounds_of(engine, arm)
  size = bounds.high - bounds.low
  grid = best_grid(slices.size, size, width)
  cell = vec2(width / F64(grid.columns), size.y * grid.scale + caption_height)
  var drawing: Html = ""
  for at, slice in slices {
    middle = cell.x * (F64(at % grid.columns) + 0.5)
    top = cell.y * F64(at / grid.columns)
    x = middle - (bounds.low.x + size.x / 2) * grid.scale
    parts = draw_slice(engine, timing, player, slice, arm)
    drawing.add(place(x, top - bounds.low.y * grid.scale, parts, grid.scale))
    if slices.size > 1 {
      drawing.add(place(x, top + cell.y - 14, caption(slice, at == 0)))
    }
  }

  (drawing, cell.y * F64(grid.rows))
}

fn caption(slice: Slice, is_front: Bool) -> Html {
  note = if is_front { " (front)" } else { "" }
  "<text class='dim middle' font-size='14'>row {slice.row}{note}</text>"
}

// A row is one slice, unless some of its cylinders would be drawn on top of each other.
fn slice_up(engine: Engine) -> List<Slice> {
  var by_row = Map<Row, List<Slice>>()
  for index, cylinder in engine.cylinders {
    edit slices = by_row.get_or_insert(cylinder.row, [])
    roomy = slices.find_where(slice => arm_to_join(engine, slice, cylinder) <= longest_arm)
    if roomy is some(at) {
      slices[at].arm = arm_to_join(engine, slices[at], cylinder)
      slices[at].cylinders.push(index)
    } else {
      slices.push(Slice { row: cylinder.row, cylinders: [index], arm: usual_arm })
    }
  }

  by_row.values().flat_map(slices => slices).sorted_by(slice => slice.row)
}

// The arm at which this cylinder would clear the slice's others. Two that point the same way need
// no case of their own: no description has them, and the division would give infinity anyway.
fn arm_to_join(engine: Engine, slice: Slice, cylinder: Cylinder) -> F64 {
  var arm = slice.arm
  for index in slice.cylinders {
    other = engine.cylinders[index]
    apart =
      min(within_turn(other.angle - cylinder.angle), within_turn(cylinder.angle - other.angle))

    // The bottom corners of the two walls are the first parts to touch.
    lowest_pin = half_width / (radians(apart) / 2).tan() + wall_overhang
    arm = max(arm, lowest_pin / (min(rod_ratio(engine, other), rod_ratio(engine, cylinder)) - 1))
  }

  arm
}

fn rod_ratio(engine: Engine, cylinder: Cylinder) -> F64 {
  2 * F64(cylinder.rod.units) / F64(engine.stroke.units)
}

fn drawn_linkage(engine: Engine, cylinder: Cylinder, arm: F64) -> Linkage {
  require usual_arm <= arm <= longest_arm

  // The rod is drawn to scale: it's to the stroke on screen as it is to the described one.
  claim result.arm == arm
  claim (result.rod * F64(engine.stroke.units) - 2 * arm * F64(cylinder.rod.units)).abs()
    <= 1e-12 * arm * F64(cylinder.rod.units)

  Linkage { arm, rod: arm * rod_ratio(engine, cylinder) }
}

// A point beside a cylinder's axis, in the picture's coordinates.
fn point_on(cylinder: Cylinder, along: F64, across: F64 = 0) -> Vec2<F64> {
  angle = radians(cylinder.angle)
  vec2(across, -along).rotate(vec2(angle.cos(), angle.sin()))
}

// One box holds any of the slices, so that their cranks line up.
fn bounds_of(engine: Engine, arm: F64) -> Bounds {
  radius = arm + case_margin + padding
  var bounds = Bounds { low: vec2(-radius, -radius), high: vec2(radius, radius) }
  for cylinder in engine.cylinders {
    height = full_height(drawn_linkage(engine, cylinder, arm))
    bounds.cover(point_on(cylinder, height, -half_width), padding)
    bounds.cover(point_on(cylinder, height, half_width), padding)
    bounds.cover(point_on(cylinder, height + label_offset), 2 * padding)
  }

  bounds
}

fn Bounds.cover(edit self, point: Vec2<F64>, margin: F64) {
  @low = @low.min(point - vec2(margin, margin))
  @high = @high.max(point + vec2(margin, margin))
}

// Picks the columns that let the slices be largest. A long engine gets a taller picture.
fn best_grid(count: Int, size: Vec2<F64>, width: F64) -> Grid {
  height = usual_height * max(F64(count) / F64(max_columns), 1)
  grids = List.filled_by(min(count, max_columns), at => {
    columns = at + 1
    rows = count.ceil_div(columns)
    scale = min(width / (F64(columns) * size.x), height / (F64(rows) * size.y))
    Grid { columns, rows, scale: min(scale, max_scale) }
  })

  grids.min_by(grid => (-grid.scale, grid.rows)) else panic("an engine has a cylinder")
}

fn draw_slice(
  engine: Engine,
  timing: [CycleAngle],
  player: Player,
  slice: Slice,
  arm: F64,
) -> Html {
  var necks: Html = "", housings: Html = "", pistons: Html = "", labels: Html = ""
  var arms: Html = "", pins: Html = ""
  for index in slice.cylinders {
    cylinder = engine.cylinders[index]
    linkage = drawn_linkage(engine, cylinder, arm)
    drawing = Drawing { player, linkage, cam: engine.cam else textbook, fires_at: timing[index] }
    necks.add(turned_to(cylinder.angle, index, "<path d='M0 0V{number(-linkage.rod)}'/>"))
    housings.add(turned_to(cylinder.angle, index, drawing.housing()))
    pistons.add(turned_to(cylinder.angle, index, drawing.piston_and_rod()))

    pin = engine.pin_direction(cylinder, 0)
    arms.add(turned_to(pin, index, "<path class='arm' d='M0 0V{number(-arm)}'/>"))
    pins.add(turned_to(pin, index, "<circle class='pin' cy='{number(-arm)}' r='10'/>"))

    label = point_on(cylinder, full_height(linkage) + label_offset)
    labels.add(place(label.x, label.y, "<text class='number' y='9'>{index + 1}</text>"))
  }

  wheel: Html = "<circle class='wheel' r='{number(arm + 10)}'/>"
  crank = spinning(player, "{wheel}{arms}<use href='#shaft'/>")
  "{crankcase(arm, necks)}{housings}{crank}{pistons}{spinning(player, pins)}{labels}"
}

// The case is drawn solid, with a neck out to each cylinder, and then hollowed.
fn crankcase(arm: F64, necks: Html) -> Html {
  radius = arm + case_margin
  """
    <g stroke='#3a475b' stroke-width='{2 * half_width}'>{necks}</g>
    <circle fill='#3a475b' r='{number(radius + 5)}'/>
    <g stroke='#0b1018' stroke-width='80'>{necks}</g>
    <circle fill='#0b1018' r='{number(radius - 5)}'/>
    """
}

// Turns a part of the cylinder that has this index.
fn turned_to(direction: Int, index: Size, inner: Html) -> Html {
  "<g class='cylinder-{index + 1}' transform='rotate({F64(direction) / F64(degree)})'>{inner}</g>"
}

fn spinning(player: Player, inner: Html) -> Html {
  rhythm = Rhythm { from: 0, period: turn, step: turn }
  player.animate(:rotate, rhythm, turned => number(F64(turned) / F64(degree), 3), inner)
}
