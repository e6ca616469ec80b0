"""Plays an SVG picture as a browser would, and says which shapes are where at a given moment.

It knows nothing of engines. Points are complex numbers, and y points down.
"""
import math
import re
import xml.etree.ElementTree as ElementTree
from bisect import bisect_right
from collections import namedtuple
from functools import cache

# An animation with any other attribute, such as calcMode, would play differently in a browser.
UNDERSTOOD = {"attributeName", "type", "begin", "dur", "repeatCount", "keyTimes", "values"}


@cache
def numbers(text):
    return [float(word) for word in re.findall(r"-?[\d.]+", text)]


@cache
def paint(text):
    """A hex color as [red, green, blue]. Any other paint, such as a pattern, stays as it is."""
    return list(bytes.fromhex(text[1:])) if re.fullmatch("#[0-9a-f]{6}", text) else text


@cache
def key_frames(values):
    return [paint(frame) if frame.startswith("#") else numbers(frame) for frame in values.split(";")]


@cache
def key_times(text):
    """A browser ignores an animation whose times don't rise from 0 to 1."""
    times = numbers(text)
    assert times == sorted(times) and (times[0], times[-1]) == (0, 1)
    return times


def animated_value(animation, seconds):
    assert animation.attrib.keys() <= UNDERSTOOD
    frames = key_frames(animation.get("values"))
    [begin], [duration] = numbers(animation.get("begin")), numbers(animation.get("dur"))
    assert begin <= 0 and animation.get("repeatCount") == "indefinite"
    progress = (seconds - begin) / duration % 1
    if "keyTimes" in animation.attrib:
        times = key_times(animation.get("keyTimes"))
        assert len(times) == len(frames)
        at = bisect_right(times, progress) - 1
        fraction = (progress - times[at]) / (times[at + 1] - times[at])
    else:
        at, fraction = divmod(progress * (len(frames) - 1), 1)
    return [a + (b - a) * fraction for a, b in zip(frames[int(at)], frames[int(at) + 1])]


@cache
def transforms_in(text):
    return [(kind, numbers(values)) for kind, values in re.findall(r"(\w+)\((.*?)\)", text)]


def transformed(matrix, kind, values):
    x, y, origin = matrix
    if kind == "translate":
        return x, y, origin + x * values[0] + y * values[1]
    if kind == "scale":
        return x * values[0], y * values[-1], origin
    assert kind == "rotate" and len(values) == 1
    cos, sin = math.cos(math.radians(values[0])), math.sin(math.radians(values[0]))
    return x * cos + y * sin, y * cos - x * sin, origin


@cache
def path_corners(path):
    corners, here = [], 0j
    for command, text in re.findall(r"([a-zA-Z])([^a-zA-Z]*)", path.rstrip("z")):
        values = numbers(text)
        if command in "MLQ":
            here = complex(*values[-2:])
        elif command == "H":
            here = complex(values[0], here.imag)
        elif command == "V":
            here = complex(here.real, values[0])
        else:
            assert command == "h"
            here += values[0]
        corners.append(here)
    return corners


class Shape(namedtuple("Shape", "element names matrix opacity fill stroke")):
    """`names` has its tag, and the classes and #ids of it and of all that it's in.

    `matrix` holds the images of the two axes, and then the origin.
    """

    def on_screen(self, point):
        x, y, origin = self.matrix
        return origin + x * point.real + y * point.imag

    def size(self, name):
        text = self.element.get(name, "0")
        return 1e9 if text == "100%" else float(text)

    @property
    def origin(self):
        return self.matrix[2]

    @property
    def scale(self):
        return abs(self.matrix[0])

    @property
    def center(self):
        """The center of a circle."""
        return self.on_screen(complex(self.size("cx"), self.size("cy")))

    @property
    def anchor(self):
        """Where a text is set."""
        return self.on_screen(complex(self.size("x"), self.size("y")))

    @property
    def text(self):
        return self.element.text

    @property
    def corners(self):
        if "rect" in self.names:
            x, y, width, height = map(self.size, ("x", "y", "width", "height"))
            own = [complex(x, y), complex(x + width, y),
                   complex(x + width, y + height), complex(x, y + height)]
        elif "polyline" in self.names:
            own = [complex(*numbers(pair)) for pair in self.element.get("points").split()]
        else:
            own = path_corners(self.element.get("d"))
        return [self.on_screen(corner) for corner in own]

    def covers(self, point):
        """Whether a point is in this rectangle."""
        first, second, _, fourth = self.corners
        return all(side and 0 <= ((point - first) / side).real < 1
                   for side in (second - first, fourth - first))


class Shapes(list):
    """Shapes in the order in which they're painted."""

    def named(self, *names):
        wanted = set(names)
        return Shapes(shape for shape in self if wanted <= shape.names)

    def one(self, *names):
        found = self.named(*names)
        assert len(found) == 1, f"{len(found)} shapes are named {names}"
        return found[0]

    def saying(self, text):
        found = [shape for shape in self.named("text") if shape.text == text]
        assert len(found) == 1, f"{len(found)} texts say {text!r}"
        return found[0]

    def rectangle_at(self, point):
        """The one that's painted last."""
        return next(shape for shape in reversed(self.named("rect")) if shape.covers(point))


class Picture:
    def __init__(self, path):
        self.root = ElementTree.parse(path).getroot()
        for element in self.root.iter():
            element.tag = element.tag.rpartition("}")[2]
        self.by_id = {f"#{each.get('id')}": each for each in self.root.iter() if each.get("id")}

    def at(self, seconds):
        shapes = Shapes()

        def visit(element, names, matrix, opacity, fill, stroke):
            transforms = transforms_in(element.get("transform", ""))
            own_opacity = element.get("opacity", 1)
            fill = paint(element.get("fill", "")) or fill
            stroke = paint(element.get("stroke", "")) or stroke
            for child in element:
                if child.get("attributeName") == "transform":
                    transforms = [(child.get("type"), animated_value(child, seconds))]
                elif child.get("attributeName") == "opacity":
                    [own_opacity] = animated_value(child, seconds)
                elif child.get("attributeName") == "fill":
                    fill = animated_value(child, seconds)
            for kind, values in transforms:
                matrix = transformed(matrix, kind, values)
            opacity *= float(own_opacity)
            if element.get("class"):
                names = names.union(element.get("class").split())

            if element.tag == "use":
                link = element.get("href")
                visit(self.by_id[link], names | {link}, matrix, opacity, fill, stroke)
            elif element.tag in ("svg", "g"):
                for child in element:
                    visit(child, names, matrix, opacity, fill, stroke)
            elif element.tag not in ("title", "style", "defs", "animate", "animateTransform"):
                shapes.append(Shape(element, names | {element.tag}, matrix, opacity, fill, stroke))

        visit(self.root, frozenset(), (1, 1j, 0j), 1, None, None)
        return shapes
