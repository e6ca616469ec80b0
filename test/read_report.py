#!/usr/bin/env python3
"""Checks the numbers in the built program's report against test/textbook.py."""
import re

from engines import DESCRIPTIONS
from program import firing_table, report_for, sparks_in
from textbook import Engine, degrees_text, unevenness


def number(text):
    return float(text.replace(",", ""))


def check_firing(report, engine):
    rows = firing_table(report)
    assert sorted(row.cylinder for row in rows) == list(range(1, len(engine.cylinders) + 1))
    times = [row.time for row in rows]
    for (cylinder, time, wait), next_time in zip(rows, times[1:] + [720]):
        assert round(time - engine.top(engine.cylinders[cylinder - 1]), 3) % 360 == 0
        assert round(time + wait, 3) == next_time

    # Swapping the two turns changes nothing, so each way to fire is among the timings twice.
    best, *others = sorted(map(unevenness, engine.timings()))[::2]
    assert unevenness(times) == best
    verdicts = re.findall(r"^  (Just as|Less) even:", report, re.MULTILINE)
    assert verdicts == ["Just as" if other == best else "Less" for other in others[:7]]
    assert f"allows {len(others) + 1:,} ways" in report if others else "no other order" in report


def check_shake(report, engine):
    one_piston = abs(engine.push(engine.cylinders[0], 0))

    def is_near(shown, expected):
        return abs(number(shown) - expected) < 0.05 + max(expected, one_piston) / 10_000

    rpm, pull = re.search(r"shake at (\S+) rpm, where one piston alone pulls (\S+) N", report).groups()
    assert number(rpm) == engine.rpm and is_near(pull, one_piston)

    times = [at / 4 for at in range(1440)] + engine.spikes()
    for label, part in (("all together", engine.push),
                        ("once a turn (primary)", engine.primary),
                        ("twice a turn and faster", engine.secondary),
                        ("all, with counterweights", engine.counterweighted)):
        row = re.search(rf"{re.escape(label)} +(\S+) +(\S+)", report).groups()
        for shown, vector_at in zip(row, (engine.force, engine.rocking)):
            assert is_near(shown, max(abs(vector_at(time, part)) for time in times)), label


def cam_lines(engine):
    yield "Valve timing, in degrees after a cylinder's own spark"
    yield from (f"  {label}" for label in engine.advance_labels())
    centerlines = []
    for valve, side in ("intake", "after"), ("exhaust", "before"):
        opens, closes = engine.openings[valve]
        middle = (opens + closes) / 2
        centerlines.append(middle - 360 if side == "after" else 360 - middle)
        yield "  {} opens at {} and closes at {}: duration {}, centerline {} {} top".format(
            valve.title(), *map(degrees_text, (opens, closes, closes - opens, centerlines[-1])), side)
    yield f"  Overlap {degrees_text(engine.overlap())}, lobe separation {degrees_text(sum(centerlines) / 2)}"


def chart_lines(engine, sparks):
    def stop_for(valve, spark):
        opens, closes = engine.openings[valve]

        def margin(stop):
            return round(min(max(spark + lap + opens - stop, stop - spark - lap - closes, 0)
                             for lap in (-1440, -720, 0, 720)), 3)

        best = max(0, 360, key=margin)
        bottom = round(spark + (180 if valve == "intake" else 540), 3) % 720
        return next(round(stop, 3) for stop in (best, spark, bottom) if margin(stop) >= 45)

    plan = {valve: {cylinder: stop_for(valve, sparks[cylinder]) for cylinder in sparks}
            for valve in engine.openings}
    stops = sorted({*plan["intake"].values(), *plan["exhaust"].values()})
    yield f"Set the valves in {len(stops)} stop{'s' * (len(stops) > 1)}"
    for stop in stops:
        firing, intake, exhaust = ([str(cylinder) for cylinder in sorted(times) if times[cylinder] == stop]
                                   for times in (sparks, plan["intake"], plan["exhaust"]))
        landmark = f", as {'+'.join(firing)} fire{'s' * (len(firing) == 1)}" if firing else ""
        yield (f"  At {degrees_text(stop)}{landmark}:"
               f" intake {' '.join(intake) or 'none'}, exhaust {' '.join(exhaust) or 'none'}")


def check_cam(report, engine):
    sparks = sparks_in(report)
    expected = ["", *cam_lines(engine), "", *chart_lines(engine, sparks)] if engine.card else []
    assert report.partition("all, with counterweights")[2].splitlines()[1:] == expected


for text in DESCRIPTIONS:
    print(text, flush=True)
    printed = report_for(text)
    check_firing(printed, Engine(text))
    check_shake(printed, Engine(text))
    check_cam(printed, Engine(text))
