"""Runs the built program, and reads the firing table in its report."""
import os
import re
import subprocess
from collections import namedtuple

FiringRow = namedtuple("FiringRow", "cylinder time wait")


def report_for(description, *options):
    return subprocess.run([os.environ["PROGRAM"], "-", *options], input=description,
                          encoding="utf-8", stdout=subprocess.PIPE, check=True).stdout


def firing_table(report):
    rows = re.findall(r"^ +(\d+) +([\d.]+)° +([\d.]+)°$", report, re.MULTILINE)
    return [FiringRow(int(cylinder), float(time), float(wait)) for cylinder, time, wait in rows]


def sparks_in(report):
    """When each cylinder fires, by its number."""
    return {row.cylinder: row.time for row in firing_table(report)}
