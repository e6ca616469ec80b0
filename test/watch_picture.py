#!/usr/bin/env python3
"""Plays the built program's pictures as a viewer would, and checks the rules on what's on screen.

It looks between key frames too, and knows nothing of the program but its classes and ids.
"""
import cmath
import math
import re
from collections import namedtuple
from itertools import permutations

from engines import DESCRIPTIONS
from program import report_for, sparks_in
from textbook import Engine, degrees_text, toward, unevenness
from viewer import Picture, Shapes, numbers

SECONDS = 3.7

# The textbook's strokes, from the spark on, and the one whose gas goes through each valve.
STROKES = ["burn", "expel", "draw in", "squeeze"]
FLOWS = {"intake": "draw in", "exhaust": "expel"}

# Distances in the picture's own units.
TEXT_MIDDLE = 5  # above the line that a text is set on
SWATCH_GAP = 14  # from a text to a point in the swatch beside it
VALVE_LINES = {"intake": 13, "exhaust": 19}  # below the middle of a lane's strokes
LANE_REACH = 8  # how far above or below its lane's middle a spark may be
GAP_LABEL_WIDTH = 55.5  # about that of a long label, such as 29.999°
STRIP_ROUNDING = 0.02  # the strip's positions are rounded to hundredths

# How many degrees to each side of a bar's end to look, which is more than it's rounded by.
BESIDE_EDGE = 0.05

# What's on screen at a time, which is in degrees after cylinder 1 fires.
Frame = namedtuple("Frame", "time screen")


def look(picture, degrees):
    return picture.at(degrees / 720 * SECONDS)


def draw(description, *options):
    report = report_for(description, "-o", "out.svg", "--seconds", str(SECONDS), *options)
    return Picture("out.svg"), sparks_in(report)


def loop_frames(picture, times):
    return [Frame(time % 720, look(picture, time)) for time in times]


def still_frames(description, times):
    return [Frame(time % 720, look(draw(description, "--still", f"{time:.3f}")[0], 0)) for time in times]


def around_spikes(engine):
    return [time + offset for time in engine.spikes() for offset in (-0.83, 0, 0.21)]


def around_valve_events(engine, fires_at):
    """A cam's valves open and close between the usual key frames, and are nearest the piston at its top."""
    return [fires_at + phase + side for valve in engine.card
            for phase in (*engine.openings[valve], 360) for side in (-0.003, 0.003)]


def parts_of(screen, number):
    return screen.named(f"cylinder-{number}")


def runs_between(shape, start, end, margin):
    """Whether the corners in each half of a bar are centered on that end of it."""
    near = [corner for corner in shape.corners if abs(corner - start) < abs(corner - end)]
    far = [corner for corner in shape.corners if corner not in near]
    return all(half and abs(sum(half) / len(half) - point) < margin
               for half, point in ((near, start), (far, end)))


def rod_length(parts):
    return abs(parts.one("big-end").center - parts.one("#piston", "circle").center)


def check_linkage(parts, cylinder, stroke, turned):
    crank, pin = parts.one("pin").origin, parts.one("pin").center
    piston, big_end = parts.one("#piston", "circle").center, parts.one("big-end").center
    arm = abs(pin - crank)
    assert abs(pin - crank - arm * toward(cylinder["crank"] + turned)) < arm / 1000
    assert runs_between(parts.one("arm"), crank, pin, arm / 1000), "the crank's arm misses its pin"
    for part in piston, parts.one("#spark", "path").origin:
        height = (part - crank) / toward(cylinder["angle"])
        assert max(-height.real, abs(height.imag)) < arm / 1000, "a part is off the cylinder's axis"

    # An arm is 40 units or more, rounded to hundredths, which shows in a very long rod's ratio.
    ratio = 2 * cylinder["rod"] / stroke
    assert abs(rod_length(parts) / arm - ratio) < max(0.001, ratio / 7000), "the rod is out of scale"
    assert abs(big_end - pin) < arm / 100, "the rod left its crank pin"
    small_end, _ = parts.named("rod", "circle")
    assert abs(small_end.center - piston) < arm / 1000, "the rod left its piston"
    shank, web = parts.named("rod", "path")
    for bar in shank, web:
        assert runs_between(bar, piston, big_end, arm / 1000), "the shank doesn't join the rod's ends"


def valve_drop(parts, name):
    """The spark doesn't move, and sits level with a shut valve."""
    valve, spark = parts.one(name, "#valve"), parts.one("#spark", "path")
    return abs(valve.origin - spark.origin) / spark.scale


def spark_brightness(parts):
    return parts.one("#spark", "path").opacity


def check_sparks(picture, lap, number, cylinder, fires_at, exhaust_opens):
    """This counts how often the spark lights up, so `lap` has to go once around the loop, in order."""
    views = [parts_of(frame.screen, number) for frame in lap]
    is_lit = [spark_brightness(parts) > 0 for parts in views]
    assert sum(is_lit[at] and not is_lit[at - 1] for at in range(len(lap))) == 1
    for (time, _), parts, lit in zip(lap, views, is_lit):
        # The spark lingers on screen, and an advanced exhaust valve may open meanwhile.
        shut = ["intake"] if exhaust_opens < (time - fires_at) % 720 < 30 else ["intake", "exhaust"]
        assert not lit or max(valve_drop(parts, name) for name in shut) < 1e-9

    # The loop's start is rounded to a microsecond, in which a valve moves by less than this.
    firing = parts_of(look(picture, fires_at), number)
    assert max(valve_drop(firing, name) for name in ("intake", "exhaust")) < 1e-4, "a valve is open"

    assert spark_brightness(parts_of(look(picture, fires_at - 0.01), number)) == 0
    screen = look(picture, fires_at + 0.01)
    pin, cursor = parts_of(screen, number).one("pin"), screen.one("cursor")
    assert spark_brightness(parts_of(screen, number)) == 1
    assert abs(cmath.phase((pin.center - pin.origin) / toward(cylinder["angle"]))) < 0.001
    left, right = (look(picture, time).one("cursor").origin.real for time in (0, 719.999))
    assert abs((cursor.origin.real - left) / (right - left) * 720 - fires_at) < 0.1


def check_full_lift(picture, number, fires_at, engine, legend):
    for name, (opens, closes) in engine.openings.items():
        centerline = (opens + closes) / 2
        parts = parts_of(look(picture, fires_at + centerline), number)
        assert abs(valve_drop(parts, name) - 12) < 0.001, "a valve isn't wide open at its centerline"
        check_valves(parts, engine, centerline, legend)


def stroke_at(phase):
    """`phase` is in degrees since the spark."""
    return STROKES[int(phase % 720 // 180)]


def swatch_color(screen, text, side=-1):
    """The color of the swatch just before a text, or just after it if `side` is 1."""
    return screen.rectangle_at(screen.saying(text).anchor + complex(side * SWATCH_GAP, -TEXT_MIDDLE)).fill


def read_legend(screen):
    """Returns each stroke's color."""
    legend = {name: swatch_color(screen, name) for name in STROKES}
    assert len({tuple(color) for color in legend.values()}) == 4, "two strokes look alike"
    return legend


def check_gas(parts, cylinder, phase, legend):
    head, piston = parts.one("#spark", "path"), parts.one("#piston", "circle")
    up = toward(cylinder["angle"]) * head.scale

    def height(point):
        return ((point - head.origin) / up).real

    crown = max(height(corner) for part in parts.named("#piston", "path") for corner in part.corners)
    gas = parts.rectangle_at(head.origin - up)
    assert -5 < min(map(height, gas.corners)) - crown < 0, "the gas doesn't end at the piston"
    wall = parts.named("rect")[0]
    assert wall.covers(piston.center), "the piston is out of its cylinder"
    for name in "intake", "exhaust":
        assert min(map(height, parts.one(name).corners)) > crown, "the piston hits a valve"

    # The charge glows while the spark shows, and each stroke's last 10° fade into the next one.
    stroke = stroke_at(phase)
    if phase % 720 > 30 and (phase % 180 < 170 or stroke == "squeeze"):
        assert gas.fill == legend[stroke], f"the gas isn't colored for {stroke}"
    assert (spark_brightness(parts) > 0) == (phase % 720 < 30), "the spark shows at the wrong time"
    assert gas.opacity == 1


def check_valves(parts, engine, phase, legend):
    flows = [port for port in parts.named("#port") if "#head" not in port.names and port.opacity > 0]
    for name in "intake", "exhaust":
        is_open = valve_drop(parts, name) > 1e-9
        assert is_open == engine.is_open(name, phase), f"the {name} valve is wrong at {phase}°"
        opens, closes = engine.openings[name]
        arch = is_open * (1 - ((2 * (phase % 720) - opens - closes) / (closes - opens)) ** 2)
        assert abs(valve_drop(parts, name) - 12 * arch) < 0.2, f"the {name} valve has the wrong lift"
        stem = parts.one(name).corners[0]
        colors = [flow.stroke for flow in flows if abs(flow.corners[0] - stem) < 25 * flow.scale]
        assert colors == [legend[FLOWS[name]]] * is_open, f"the flow doesn't match the {name} valve"


def check_labels(screen, cylinders):
    """Each number is over its own cylinder, and each row's caption is under its own crank."""
    labels = screen.named("number")
    assert len(labels) == len(cylinders)
    captions = [shape for shape in screen.named("text") if shape.text.startswith("row ")]
    cranks = {wheel.center for wheel in screen.named("wheel")}
    assert len(captions) == (len(cranks) if len(cranks) > 1 else 0)
    for number, cylinder in enumerate(cylinders, 1):
        parts = parts_of(screen, number)
        head, crank = parts.one("#spark", "path"), parts.one("pin").origin
        offset = (labels.saying(str(number)).origin - head.origin) / toward(cylinder["angle"])
        assert abs(offset / head.scale - 90) < 10, "a number isn't over its cylinder"
        if captions:
            below = [each for each in captions if abs(each.anchor.real - crank.real) < 1
                     and each.anchor.imag > crank.imag]
            assert below[0].text.removesuffix(" (front)") == f"row {cylinder['row']:g}"

    rows = [int(caption.text.split()[1]) for caption in captions]
    assert rows == sorted(rows)
    assert all(("front" in caption.text) == (at == 0) for at, caption in enumerate(captions))


def panel(screen, title):
    """The shapes on the card that has this title."""
    card = screen.rectangle_at(screen.saying(title).anchor)
    return Shapes(shape for shape in screen if card.covers(shape.origin))


def read_valve_key(screen, engine):
    """Returns each valve's color. Without a cam, there are none."""
    key = {name: swatch_color(screen, f"{name} open") for name in engine.card}
    assert len({tuple(color) for color in [*key.values(), *read_legend(screen).values()]}) == 4 + len(key)
    return key


class Strip:
    """The firing strip, read by its own axis and lane names."""

    def __init__(self, screen, engine):
        self.shapes = panel(screen, "Two turns of the crank")
        self.key = read_valve_key(screen, engine)

        # The cursor spans the lanes. The title and the legend are above it, and the axis below.
        top, bottom = (corner.imag for corner in self.shapes.one("cursor").corners)
        key_texts = [f"{name} open" for name in self.key]
        texts = [text for text in self.shapes.named("text")
                 if text.anchor.imag > top and text.text not in key_texts]
        self.axis = Shapes(text for text in texts if text.anchor.imag > bottom)
        self.left, self.right = (self.axis.saying(text).anchor.real for text in ("0°", "720°"))

        names = sorted((text for text in texts if text.anchor.real < self.left),
                       key=lambda text: text.anchor.imag)
        self.lane_names = [name.text for name in names]
        self.lane_middles = {name.text: name.anchor.imag - TEXT_MIDDLE for name in names}
        self.gap_labels = [text for text in texts if text.anchor.real > self.left
                           and text.anchor.imag < self.lane_middles["sparks"]]

    def x_of(self, time):
        return self.left + (self.right - self.left) * time / 720

    def is_at(self, point, time):
        return abs(point.real - self.x_of(time)) < STRIP_ROUNDING

    def color_at(self, lane, time, below=0):
        point = complex(self.x_of(time % 720), self.lane_middles[lane] + below)
        return self.shapes.rectangle_at(point).fill

    def has_sparks(self, lane, times):
        bursts = sorted((burst.origin for burst in self.shapes.named("#burst")
                         if abs(burst.origin.imag - self.lane_middles[lane]) < LANE_REACH),
                        key=lambda point: point.real)
        return len(bursts) == len(times) and all(map(self.is_at, bursts, times))


def beside_edges(fires_at, phases):
    return [fires_at + phase + side for phase in phases for side in (-BESIDE_EDGE, BESIDE_EDGE)]


def check_axis(strip, frames):
    assert all(strip.is_at(text.anchor, float(text.text.removesuffix("°"))) for text in strip.axis)
    for time, screen in frames:
        assert all(strip.is_at(corner, time) for corner in screen.one("cursor").corners)


def check_stroke_bars(strip, lane, fires_at, frames, legend):
    for time in [frame.time for frame in frames] + beside_edges(fires_at, (0, 180, 360, 540)):
        if strip.key and abs(math.remainder(time - fires_at, 180)) < 0.01:
            continue  # A cam's frames come nearer a stroke's edge than the strip is rounded to.
        assert strip.color_at(lane, time) == legend[stroke_at(time - fires_at)], "a lane shows the wrong stroke"


def check_valve_bars(strip, lane, fires_at, engine):
    """A cam's valves each have a line under the strokes."""
    edges = beside_edges(fires_at, [phase for name in strip.key for phase in engine.openings[name]])
    for name, color in strip.key.items():
        for time in edges + [fires_at + BESIDE_EDGE + 7.2 * at for at in range(100)]:
            has_bar = strip.color_at(lane, time, below=VALVE_LINES[name]) == color
            assert has_bar == engine.is_open(name, time - fires_at), f"a lane is wrong about the {name} valve"


def check_gaps(strip, starts):
    """The top lane has every spark, and any gap that's wide enough is labeled at its middle."""
    assert strip.has_sparks("sparks", starts), "the top lane's sparks are at the wrong times"
    for start, end in zip(starts, starts[1:] + [720]):
        left, right = strip.x_of(start), strip.x_of(end)
        within = [label for label in strip.gap_labels if left < label.anchor.real < right]
        assert len(within) == 1 or (right - left < GAP_LABEL_WIDTH and not within)
        for label in within:
            assert label.text == degrees_text(end - start), "a gap has the wrong label"
            assert strip.is_at(label.anchor, (start + end) / 2)


def check_strip(frames, engine, sparks, legend):
    strip = Strip(frames[0].screen, engine)
    order = sorted(sparks, key=lambda number: (sparks[number], number))
    assert strip.lane_names == ["sparks", *map(str, order)], "a lane has the wrong name"
    assert len(strip.shapes.named("#burst")) == 2 * len(sparks)
    check_axis(strip, frames)
    check_gaps(strip, [sparks[number] for number in order])
    for number in order:
        lane, fires_at = str(number), sparks[number]
        assert strip.has_sparks(lane, [fires_at]), "a lane's spark is at the wrong time"
        check_stroke_bars(strip, lane, fires_at, frames, legend)
        check_valve_bars(strip, lane, fires_at, engine)


def check_heading(screen, sparks):
    order = "-".join("+".join(str(number) for number in sorted(sparks) if sparks[number] == time)
                     for time in sorted(set(sparks.values())))
    assert screen.named("text")[1].text.startswith(f"Firing order {order}, ")


def check_dial(frames, title, unit, vector_at, yardstick):
    """`vector_at` a time is what the dial should show, and `yardstick` what its ring stands for."""
    face = panel(frames[0].screen, title)
    center = face.one("ring").center
    radius = abs(face.one("rule").corners[0] - center)
    peak = max(abs(vector_at(at / 4)) for at in range(1440))
    peak = max(peak, *(abs(vector_at(frame.time)) for frame in frames))
    full_scale = max(peak, yardstick)

    [label] = [text.text for text in face.named("text") if text.text.startswith("up to ")]
    shown = float(re.fullmatch(rf"up to (\S+) {unit}", label)[1].replace(",", ""))
    assert abs(shown - peak) < 0.05 + full_scale / 10_000, f"{title} has the wrong peak"
    assert abs(face.one("ring").size("r") / radius - yardstick / full_scale) < 0.001

    def is_at(point, time, margin):
        return abs((point - center) / radius - vector_at(time) / full_scale) < margin

    trace = face.one("polyline").corners
    assert all(is_at(point, 360 * at / (len(trace) - 1), 0.001) for at, point in enumerate(trace))
    for time, screen in frames:
        [arrow] = [each for each in screen.named("arrow") if each.origin == center]
        tip = max(arrow.corners, key=lambda corner: abs(corner - center))
        assert is_at(tip, time, 0.02), f"the {title} arrow is wrong"


def phases_along(points, center, start):
    """Follows a curve clockwise around the center, from the turn on which it's nearest `start`."""
    phases = [start]
    for point in points:
        phases.append(phases[-1] + math.degrees(cmath.phase((point - center) / toward(phases[-1]))))
    assert phases[1:] == sorted(phases[1:]), "a curve turns back"
    return phases[1:]


def spans(points, center, start, end):
    phases = phases_along(points, center, start)
    return abs(phases[0] - start) < 0.02 and abs(phases[-1] - end) < 0.02


def check_card_labels(face, engine, arcs):
    """Each number is led to its own end of an arc, and is clear of the disc and of the other labels."""
    card, disc = face.one("card"), face.named("circle")[0]
    places = []
    for name, verb, sides, landmark in (("intake", "opens", ("before", "after"), "top"),
                                        ("intake", "closes", ("after", "before"), "bottom"),
                                        ("exhaust", "opens", ("before", "after"), "bottom"),
                                        ("exhaust", "closes", ("after", "before"), "top")):
        number = engine.card[name][verb] + (engine.advance if verb == "opens" else -engine.advance)
        at = face.saying(f"{name} {verb}").origin
        assert [text.text for text in face.named("label") if text.origin == at] == \
            [f"{name} {verb}", degrees_text(abs(number)), f"{sides[number < 0]} {landmark}"]
        [leader] = [line for line in face.named("leader") if abs(line.corners[-1] - at) < 7]
        assert abs(leader.corners[0] - arcs[name][0 if verb == "opens" else -1]) < 0.02

        # A label is three lines, which reach up to 110 away from the disc in a wide font.
        across = (at - disc.center).real
        assert abs(across) > disc.size("r") and card.covers(at + math.copysign(110, across) + 27j)
        assert at.imag - 27 > face.saying("Valve timing").anchor.imag + 5
        places.append(at)

    assert all(abs(one - other) > 54 for one, other in permutations(places, 2)), "two labels overlap"


def check_advance_label(face, engine):
    """It's in the title's line, which the four numbers stay below, and is clear of its neighbors."""
    labels = [text for text in face.named("text") if text.text.startswith("Cam ")]
    assert [label.text for label in labels] == engine.advance_labels()
    title, overlap = face.saying("Valve timing"), face.saying(f"overlap {degrees_text(engine.overlap())}")
    for label in labels:
        # A wide font's letter is about 10 across, or 11 in the title.
        reach = 5 * len(label.text)
        assert "middle" in label.names and label.anchor.imag == title.anchor.imag
        assert title.anchor.real + 11 * len(title.text) < label.anchor.real - reach
        assert label.anchor.real + reach < overlap.anchor.real - 10 * len(overlap.text)
        assert label.anchor.imag + 5 < face.saying("top").anchor.imag - 15


def check_diagram(frames, engine, legend):
    face = panel(frames[0].screen, "Valve timing")
    key = read_valve_key(frames[0].screen, engine)
    disc = face.named("circle")[0]
    center, radius = disc.center, disc.size("r")
    for word, direction in ("top", 0), ("bottom", 180):
        mark = (face.saying(word).anchor - center) / toward(direction)
        assert abs(mark.imag) < 0.01 and radius < mark.real < radius + 30, f"the {word} isn't marked"

    def arc_in(color):
        [arc] = [line for line in face.named("polyline") if line.stroke == color and "leader" not in line.names]
        assert all(abs(point - center) < radius for point in arc.corners)
        return arc.corners

    for at, stroke in enumerate(STROKES):
        assert spans(arc_in(legend[stroke]), center, 180 * at, 180 * at + 180)
    for name, opening in engine.openings.items():
        assert spans(arc_in(key[name]), center, *opening), f"the {name} arc is wrong"

    check_card_labels(face, engine, {name: arc_in(key[name]) for name in key})
    check_advance_label(face, engine)

    color = swatch_color(face, f"overlap {degrees_text(engine.overlap())}", side=1)
    wedges = [shape.corners for shape in face.named("polyline") if shape.fill == color]
    assert len(wedges) == (engine.overlap() > 0)
    for tip, *edge in wedges:
        assert tip == center and spans(edge, center, engine.openings["intake"][0], engine.openings["exhaust"][1])

    # The pointer turns with cylinder 1's crank pin, and is on an arc just when that valve is open.
    for time, screen in frames:
        pin, bead = parts_of(screen, 1).one("pin"), screen.one("bead")
        turned = (pin.center - pin.origin) / toward(engine.cylinders[0]["angle"])
        assert abs(cmath.phase((bead.origin - center) / toward(0) / turned)) < 0.001, "the pointer is wrong"
        assert runs_between(screen.one("needle"), center, bead.origin, 0.02)
        for name, opening in engine.openings.items():
            if all(abs(time - end) > 5 for end in opening):
                is_on_arc = any(map(bead.covers, arc_in(key[name])))
                assert is_on_arc == engine.is_open(name, time), "the pointer is on the wrong turn"


def check_layout(picture, screen, cylinders):
    """Nothing is cut off, and no cylinder is drawn over another."""
    _, _, width, height = numbers(picture.root.get("viewBox"))
    walls = [parts_of(screen, number).named("rect")[0] for number in range(1, len(cylinders) + 1)]
    cards = screen.named("card")
    points = [corner for shape in walls + cards for corner in shape.corners]
    points += [text.anchor for text in screen.named("text")]
    assert all(0 < point.real < width and 0 < point.imag < height for point in points), "it's cut off"
    for one, other in permutations(walls + cards, 2):
        middle = sum(one.corners) / 4
        assert not any(other.covers(corner + (middle - corner) / 100) for corner in one.corners), \
            "two parts overlap"


def check_motion(frames, number, fires_at, engine, legend):
    cylinder = engine.cylinders[number - 1]
    length = rod_length(parts_of(frames[0].screen, number))
    for time, screen in frames:
        parts, phase = parts_of(screen, number), time - fires_at
        assert abs(rod_length(parts) - length) < 1e-9, "the rod changed length"
        check_linkage(parts, cylinder, engine.stroke, engine.start + time)
        check_gas(parts, cylinder, phase, legend)
        check_valves(parts, engine, phase, legend)


def check_loop(picture, description):
    """The loop has no jump in it, but for the marks that go back to the start of the cycle.

    A still is the same as that moment of the loop.
    """
    [still] = still_frames(description, [517.3])
    for first, second in ((look(picture, 0.001), look(picture, 719.999)),
                          (look(picture, still.time), still.screen)):
        for one, other in zip(first, second, strict=True):
            assert one.names & {"cursor", "bead"} or abs(one.center - other.center) < 0.5


def check(description):
    engine = Engine(description)
    cylinders = engine.cylinders
    picture, sparks = draw(description)
    assert sorted(sparks) == list(range(1, len(cylinders) + 1))
    assert unevenness(sparks.values()) == min(map(unevenness, engine.timings()))

    # Most rules are checked on a lap of the loop, at its awkward moments, and on stills too.
    lap = loop_frames(picture, [0.3 + 7.2 * at for at in range(100)])
    last_fires_at = sparks[len(cylinders)]
    valve_events = around_valve_events(engine, last_fires_at)
    frames = (lap + loop_frames(picture, around_spikes(engine) + valve_events)
              + still_frames(description, [517.3, -100.7, last_fires_at + 5.3, *valve_events]))

    screen = lap[0].screen
    legend = read_legend(screen)
    check_layout(picture, screen, cylinders)
    check_heading(screen, sparks)
    check_labels(screen, cylinders)
    check_strip(frames, engine, sparks, legend)
    for number, cylinder in enumerate(cylinders, 1):
        check_sparks(picture, lap, number, cylinder, sparks[number], engine.openings["exhaust"][0])
        check_full_lift(picture, number, sparks[number], engine, legend)
        check_motion(frames, number, sparks[number], engine, legend)

    one_piston = abs(engine.push(cylinders[0], 0))
    check_dial(frames, "Shake", "N", engine.force, one_piston)
    check_dial(frames, "Rocking", "Nm", engine.rocking, one_piston * engine.spacing / 1000)
    if engine.card:
        check_diagram(frames, engine, legend)
    check_loop(picture, description)


for text in DESCRIPTIONS:
    print(text, flush=True)
    check(text)
