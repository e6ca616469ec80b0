"""The descriptions that the scripts try."""
import random
from pathlib import Path


def odd_engine(seed):
    rng = random.Random(seed)
    return "stroke 80\n" + "".join(
        f"cylinder angle={rng.uniform(-180, 180):.3f} crank={rng.uniform(0, 360):.3f}"
        f" rod={rng.uniform(50, 250):.1f} row={rng.randint(1, 3)}\n" for _ in range(seed))


def extreme_engine(settings, *cylinders):
    return settings + "\n" + "".join(
        "cylinder angle={} crank={} rod={} row={}\n".format(*each) for each in cylinders)


EXTREMES = [
    # Rods that only just let the crank turn, and a very long one.
    extreme_engine("stroke 80", (0, 0, 41, 1), (180, 200, 42, 2)),
    extreme_engine("stroke 80", (0, 0, 40.1, 1), (90, 33.3, 40.1, 2)),
    extreme_engine("stroke 80", (0, 0, 150, 1), (90, 33.3, 40.001, 2)),
    extreme_engine("stroke 80", (10, 0, 4000, 1), (-70, 100, 100, 1)),
    # A short rod has two spikes, and the other piston decides which makes the greater shake.
    extreme_engine("stroke 80", (0, 0, 150, 1), (0.001, 90.101, 40.001, 1)),
    extreme_engine("stroke 80", (0, 0, 150, 1), (0.001, 270.101, 40.001, 1)),
    # Almost even orders that tie, and some that only just miss a tie.
    extreme_engine("stroke 80", *[(0, crank, 150, row) for row, crank
                                  in enumerate((0, 180.001, 180, 0.001), 1)]),
    extreme_engine("stroke 80", *[(0, crank, 150, row) for row, crank
                                  in enumerate((0, 120, 240, 240.001, 120.001, 0.002), 1)]),
    # Cylinders that fire together, and are as near to being in one place as they can be.
    extreme_engine("stroke 80", *[(f"180.00{at}", f"7.00{at}", 150, 5) for at in range(4)]),
    # A V that only fits with a narrower bore, and one that's too narrow for that.
    extreme_engine("stroke 80", (14, 0, 150, 9), (-14, 0, 150, 9), (5, 90, 150, 2), (-5, 90, 150, 2)),
    # A name that XML can't hold as it is.
    extreme_engine("name <a>&\x01\ufffe]]>\nstroke 80", (0, 0, 150, 1)),
    # A model airplane's engine, and a ship's.
    extreme_engine("stroke 9.5\npiston 2.5\nrpm 24000\nspacing 14", (0, 0, 17, 1), (0, 180, 17, 2)),
    extreme_engine("stroke 2500\npiston 5500000\nrpm 102\nspacing 1680",
                   *[(0, 72 * at, 3000, at + 1) for at in range(5)]),
]


def with_cam(description, *card):
    return description + "intake opens={} closes={}\nexhaust opens={} closes={}\n".format(*card)


# The longest, shortest, earliest and latest openings, ones that just meet, and ones between key frames.
CAMS = [with_cam(odd_engine(size), *card) for size, card in (
    (5, (135, 135, 135, 135)), (1, (-45, -45, -45, -45)), (2, (135, -45, 135, -45)),
    (2, (-45, 135, -45, 135)), (1, (0, 0, 0, 0)), (1, (-12.5, 0.1, -0.1, 12.5)),
    (6, (45.1, 134.9, 99.9, 33.3)), (3, (-16, 25, 28.5, -19)),
    # All four ends of the arcs on one side of the diagram, some of them at the same angle.
    (1, (134.9, 45.1, -45, -44.9)), (1, (-45, -45, 135, 45)), (1, (0.1, 135, -45, -0.1)))]

# Full lift at the top, with a long rod's piston lingering there, and cylinders that fire together.
CAMS.append(with_cam(extreme_engine("stroke 80", *[(at / 1000, at / 1000, 4000, 1) for at in range(3)]),
                     135, -45, -45, 135))

ADVANCED = [with_cam(odd_engine(size), *card) + f"advance {advance}\n" for size, card, advance in (
    (3, (28, 72, 78, 30), 4), (2, (28, 72, 78, 30), -18.5), (1, (28, 72, 78, 30), 0),
    # A valve that opens or closes just at the spark, and ones that are barely within 45° of it.
    (6, (135, 135, 135, 135), 45), (6, (135, 135, 135, 135), -45),
    (5, (135, 135, 135, 135), 0.1), (5, (135, 135, 135, 135), -0.1),
    # Centerlines and overlaps that pass the top, and numbers that go beyond a card's range.
    (1, (135, -45, 120, -45), 60), (1, (-45, 120, -45, 135), -60), (2, (-45, -45, -45, -45), 59.9),
    # Ends that are moved onto a top or a bottom, and the widest labels.
    (1, (-10, 10, -10, 10), 10), (1, (134.9, 45.1, 12.3, 134.8), -58.8))]

EXAMPLES = [path.read_text(encoding="utf-8")
            for path in sorted((Path(__file__).resolve().parent.parent / "examples").glob("*.engine"))]
assert EXAMPLES

DESCRIPTIONS = EXAMPLES + [odd_engine(n) for n in (2, 5, 8)] + EXTREMES + CAMS + ADVANCED
