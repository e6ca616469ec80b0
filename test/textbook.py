"""An engine's timings, motion and shake, worked out from its description alone, as README.md explains it.

Vectors are complex numbers, as on screen, where y points down. Times are in degrees.
"""
import cmath
import math
import re
from itertools import product


def toward(degrees):
    return cmath.rect(1, math.radians(degrees - 90))


def degrees_text(degrees):
    return f"{round(degrees, 3):g}°"


def unevenness(timing):
    """The sum of the squared gaps between sparks, exactly, in thousandths of a degree."""
    times = sorted(round(time * 1000) % 720_000 for time in timing)
    return sum((end - start) ** 2 for start, end in zip(times, times[1:] + [times[0] + 720_000]))


class Engine:
    def __init__(self, description):
        def setting(name, default=None):
            found = re.search(rf"^{name} (\S+)", description, re.MULTILINE)
            return float(found[1]) if found else default

        self.stroke, self.spacing = setting("stroke"), setting("spacing", 100)
        self.grams, self.rpm = setting("piston", 500), setting("rpm", 3000)
        lines = [line for line in description.splitlines() if line.startswith("cylinder")]
        self.cylinders = [
            {"row": number} | {key: float(value) for key, value in re.findall(r"(\w+)=(\S+)", line)}
            for number, line in enumerate(lines, 1)]

        # When each valve opens and closes, in degrees after its cylinder's spark.
        self.card = {valve: {key: float(value) for key, value in re.findall(r"(\w+)=(\S+)", fields)}
                     for valve, fields in re.findall(r"^(intake|exhaust) (.*)", description, re.MULTILINE)}
        self.advance = setting("advance", 0)
        self.openings = {"intake": (360, 540), "exhaust": (180, 360)}
        for valve, numbers in self.card.items():
            start, end = self.openings[valve]
            self.openings[valve] = (start - numbers["opens"] - self.advance,
                                    end + numbers["closes"] - self.advance)

        # How far the crank has turned from its described position when cylinder 1 fires.
        self.start = self.cylinders[0]["angle"] - self.cylinders[0]["crank"]

    def top(self, cylinder):
        return cylinder["angle"] - cylinder["crank"] - self.start

    def timings(self):
        """Every way to fire each cylinder at one of its two tops."""
        return product(*[(top, top + 360) for top in map(self.top, self.cylinders)])

    def is_open(self, valve, phase):
        opens, closes = self.openings[valve]
        return round(opens, 3) < round(phase % 720, 3) < round(closes, 3)

    def advance_labels(self):
        verb = "advanced" if self.advance > 0 else "retarded"
        return [f"Cam {verb} {degrees_text(abs(self.advance))}"] if self.advance else []

    def overlap(self):
        """By counting the tenths of a degree in which both valves are open."""
        return sum(all(self.is_open(valve, (at + 0.5) / 10) for valve in self.openings)
                   for at in range(7200)) / 10

    def spikes(self):
        """A short rod jerks its piston whenever the crank is square to the cylinder."""
        return [self.top(cylinder) + side for cylinder in self.cylinders for side in (90, 270)
                if cylinder["rod"] < self.stroke]

    def height(self, cylinder, time):
        angle = math.radians(cylinder["crank"] + self.start + time - cylinder["angle"])
        arm = self.stroke / 2
        return arm * math.cos(angle) + math.sqrt(cylinder["rod"] ** 2 - (arm * math.sin(angle)) ** 2)

    def push(self, cylinder, time):
        """Minus a piston's mass times its acceleration, in newtons, by differences."""
        step = 0.002
        before, now, after = (self.height(cylinder, time + at * step) / 1000 for at in (-1, 0, 1))
        seconds = step / 360 * 60 / self.rpm
        return toward(cylinder["angle"]) * self.grams / 1000 * (2 * now - before - after) / seconds ** 2

    def swing(self, cylinder, time):
        """The pull of a piston's mass if it rode on the crank pin: m r w^2, toward the pin."""
        newtons = self.grams / 1000 * self.stroke / 2000 * (self.rpm * math.tau / 60) ** 2
        return newtons * toward(cylinder["crank"] + self.start + time)

    def primary(self, cylinder, time):
        axis = toward(cylinder["angle"])
        return axis * (self.swing(cylinder, time) / axis).real

    def secondary(self, cylinder, time):
        return self.push(cylinder, time) - self.primary(cylinder, time)

    def counterweighted(self, cylinder, time):
        return self.push(cylinder, time) - self.swing(cylinder, time) / 2

    def force(self, time, part=None):
        return sum((part or self.push)(cylinder, time) for cylinder in self.cylinders)

    def rocking(self, time, part=None):
        rows = [cylinder["row"] for cylinder in self.cylinders]
        middle = (min(rows) + max(rows)) / 2
        return sum((part or self.push)(cylinder, time) * (middle - cylinder["row"])
                   for cylinder in self.cylinders) * self.spacing / 1000
