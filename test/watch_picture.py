#!/usr/bin/env python3
"""Plays the built program's pictures as a viewer would, and checks the rules on what's on screen.

It looks between key frames too, and knows nothing of the program but its class names.
"""
import cmath
import math
import os
import random
import re
import subprocess
import xml.etree.ElementTree as ElementTree
from collections import namedtuple
from pathlib import Path

SECONDS = 3.7
PARTS = {"piston", "rod", "big-end", "pin", "spark", "intake", "exhaust", "arrow", "cursor"}

# Points are complex numbers. `matrix` holds the images of the two axes, and then the origin.
Seen = namedtuple("Seen", "matrix opacity element")


def numbers(text):
    return [float(word) for word in text.split()]


def animated_value(animation, seconds):
    frames = [numbers(frame) for frame in animation.get("values").split(";")]
    begin, duration = (float(animation.get(name).rstrip("s")) for name in ("begin", "dur"))
    assert begin <= 0 and animation.get("repeatCount") == "indefinite"
    at, fraction = divmod((seconds - begin) / duration % 1 * (len(frames) - 1), 1)
    return [a + (b - a) * fraction for a, b in zip(frames[int(at)], frames[int(at) + 1])]


def transformed(matrix, kind, values):
    x, y, origin = matrix
    if kind == "translate":
        return x, y, origin + x * values[0] + y * values[1]
    if kind == "scale":
        return x * values[0], y * values[-1], origin
    cos, sin = math.cos(math.radians(values[0])), math.sin(math.radians(values[0]))
    return x * cos + y * sin, y * cos - x * sin, origin


def look(svg, degrees):
    """Returns the parts on screen, as {(cylinder, class): [Seen]}, with the cylinders' own frames."""
    found = {}

    def visit(element, matrix, opacity, cylinder):
        transforms = [(kind, numbers(values)) for kind, values
                      in re.findall(r"(\w+)\((.*?)\)", element.get("transform", ""))]
        own_opacity = float(element.get("opacity", 1))
        for child in element:
            if child.get("attributeName") == "transform":
                transforms = [(child.get("type"), animated_value(child, degrees / 720 * SECONDS))]
            elif child.get("attributeName") == "opacity":
                [own_opacity] = animated_value(child, degrees / 720 * SECONDS)
        for kind, values in transforms:
            matrix = transformed(matrix, kind, values)

        name = element.get("class", "")
        if name.startswith("cylinder-"):
            cylinder = int(name.split("-")[1])
        if name in PARTS:
            found.setdefault((cylinder, name), []).append(Seen(matrix, opacity * own_opacity, element))
        for child in element:
            visit(child, matrix, opacity * own_opacity, cylinder)

    visit(svg, (1, 1j, 0), 1, None)
    return found


def center(seen):
    return seen.matrix[2] + seen.matrix[1] * float(seen.element.get("cy", 0))


def toward(degrees):
    return cmath.rect(1, math.radians(degrees - 90))


def draw(description, *options):
    report = subprocess.run(
        [os.environ["PROGRAM"], "-", "-o", "out.svg", "--seconds", str(SECONDS), *options],
        input=description, encoding="utf-8", stdout=subprocess.PIPE, check=True).stdout
    sparks = {int(cylinder): float(time)
              for cylinder, time in re.findall(r"^ +(\d+) +([\d.]+)° ", report, re.MULTILINE)}
    return ElementTree.parse("out.svg").getroot(), sparks


def check_linkage(parts, number, cylinder, stroke, turned):
    [piston], [big_end], [pin] = (parts[number, name] for name in ("piston", "big-end", "pin"))
    crank = pin.matrix[2]
    arm = abs(center(pin) - crank)
    assert abs(center(pin) - crank - arm * toward(cylinder["crank"] + turned)) < arm / 1000
    assert abs(((center(piston) - crank) / toward(cylinder["angle"])).imag) < arm / 1000
    rod = abs(center(big_end) - center(piston))
    assert abs(rod / arm - 2 * cylinder["rod"] / stroke) < 0.001, "the rod changed length"
    assert abs(center(big_end) - center(pin)) < arm / 100, "the rod left its crank pin"


def valve_drop(parts, number, name):
    """The spark doesn't move, and sits level with a shut valve."""
    [valve], [spark] = parts[number, name], parts[number, "spark"]
    return abs(center(valve) - center(spark)) / abs(spark.matrix[1])


def check_sparks(svg, frames, number, cylinder, fires_at):
    is_lit = [parts[number, "spark"][0].opacity > 0 for parts in frames]
    assert sum(is_lit[at] and not is_lit[at - 1] for at in range(len(frames))) == 1
    for parts, lit in zip(frames, is_lit):
        assert not lit or max(valve_drop(parts, number, name) for name in ("intake", "exhaust")) < 1e-9

    assert look(svg, fires_at - 0.01)[number, "spark"][0].opacity == 0
    parts = look(svg, fires_at + 0.01)
    [pin], [cursor] = parts[number, "pin"], parts[None, "cursor"]
    assert parts[number, "spark"][0].opacity == 1
    assert abs(cmath.phase((center(pin) - pin.matrix[2]) / toward(cylinder["angle"]))) < 0.001
    left, right = (center(look(svg, time)[None, "cursor"][0]).real for time in (0, 719.999))
    assert abs((center(cursor).real - left) / (right - left) * 720 - fires_at) < 0.1

    for name, other, after in ("exhaust", "intake", 270), ("intake", "exhaust", 450):
        parts = look(svg, fires_at + after)
        assert valve_drop(parts, number, name) > 10 and valve_drop(parts, number, other) < 1e-9


def shake(cylinders, stroke, turned):
    """Minus the pistons' total acceleration, by differences."""
    def height(cylinder, degrees):
        angle = math.radians(cylinder["crank"] + degrees - cylinder["angle"])
        arm = stroke / 2
        return arm * math.cos(angle) + math.sqrt(cylinder["rod"] ** 2 - (arm * math.sin(angle)) ** 2)

    return sum(toward(each["angle"])
               * (2 * height(each, turned) - height(each, turned - 0.1) - height(each, turned + 0.1))
               for each in cylinders)


def check(description):
    stroke = float(re.search(r"^stroke (\S+)", description, re.MULTILINE)[1])
    cylinders = [{key: float(value) for key, value in re.findall(r"(\w+)=(\S+)", line)}
                 for line in description.splitlines() if line.startswith("cylinder")]
    start = cylinders[0]["angle"] - cylinders[0]["crank"]
    svg, sparks = draw(description)
    assert sorted(sparks) == list(range(1, len(cylinders) + 1))

    times = [0.3 + 7.2 * at for at in range(100)]
    frames = [look(svg, time) for time in times]
    for number, cylinder in enumerate(cylinders, 1):
        check_sparks(svg, frames, number, cylinder, sparks[number])
        for time, parts in zip(times, frames):
            check_linkage(parts, number, cylinder, stroke, start + time)

    one_piston = abs(shake(cylinders[:1], stroke, start))
    full_scale = max(one_piston, *(abs(shake(cylinders, stroke, at / 2)) for at in range(720)))
    for time, parts in zip(times, frames):
        arrow = -parts[None, "arrow"][0].matrix[1]
        assert abs(arrow - shake(cylinders, stroke, start + time) / full_scale) < 0.02

    # The loop has no jump in it, and a still is the same as that moment of the loop.
    still, _ = draw(description, "--still", "517.3")
    for first, second in (look(svg, 0.001), look(svg, 719.999)), (look(svg, 517.3), look(still, 0)):
        for key in first.keys() - {(None, "cursor")}:
            assert abs(center(first[key][0]) - center(second[key][0])) < 0.5


def odd_engine(seed):
    rng = random.Random(seed)
    return "stroke 80\n" + "".join(
        f"cylinder angle={rng.uniform(-180, 180):.3f} crank={rng.uniform(0, 360):.3f}"
        f" rod={rng.uniform(50, 250):.1f} row={rng.randint(1, 3)}\n" for _ in range(seed))


examples = sorted((Path(__file__).resolve().parent.parent / "examples").glob("*.engine"))
assert examples
for text in [path.read_text(encoding="utf-8") for path in examples] + [odd_engine(n) for n in (2, 5, 8)]:
    print(text, flush=True)
    check(text)
