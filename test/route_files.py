#!/usr/bin/env python3
"""Runs the built program with real links, pipes and redirections, and checks what ends up where."""
import os
import subprocess
from itertools import product
from pathlib import Path

DESCRIPTION = "stroke 80\ncylinder angle=0 crank=0 rod=140\n"

# Ways to give the program the file `engine`, and ways to name that file.
COMMANDS = [
    '"$PROGRAM" engine',
    '"$PROGRAM" link',
    '"$PROGRAM" twin',
    '"$PROGRAM" - < engine',
    '"$PROGRAM" - <> engine',
    '"$PROGRAM" /dev/stdin < engine',
    'cat engine | "$PROGRAM" -',
    'cat engine | "$PROGRAM" /dev/stdin',
]
NAMES = ["engine", "./engine", '"$PWD/engine"', "link", "twin"]


def run(command):
    """Starts afresh with a description, a symbolic link to it and a hard one."""
    for name in "engine", "link", "twin":
        Path(name).unlink(missing_ok=True)
    Path("engine").write_text(DESCRIPTION)
    os.symlink("engine", "link")
    os.link("engine", "twin")
    print(command, flush=True)
    return subprocess.run(command, shell=True, capture_output=True, encoding="utf-8", timeout=60)


report = run('"$PROGRAM" engine -o plain.svg').stdout
picture = Path("plain.svg").read_text(encoding="utf-8")
assert "Firing order" in report and picture.endswith("</svg>\n")

# However the description comes in, and whatever -o calls it, it's still there afterward.
for command, name in product(COMMANDS, NAMES):
    result = run(f"{command} -o {name}")
    assert Path("engine").read_text() == Path("twin").read_text() == DESCRIPTION, "it was lost"
    assert result.returncode == 2 and "would replace the description" in result.stderr

# Any other file is replaced, even one of the same size.
for command, old in product(COMMANDS, ["", "<svg/>", "x" * len(DESCRIPTION)]):
    Path("old.svg").write_text(old)
    result = run(f"{command} -o old.svg")
    assert (result.returncode, result.stdout, result.stderr) == (0, report, "")
    assert Path("old.svg").read_text(encoding="utf-8") == picture

# Wherever the picture goes, it arrives whole and alone, and so does the report. Each of these leaves
# the picture in the file `got`, and says which stream is left for the report.
os.symlink("/dev/stdout", "screen")
os.mkfifo("fifo")
ROUTES = [(f"-o {name} {onward} got", "stderr")
          for name, onward in product(["/dev/stdout", "/dev/fd/1", "screen"], [">", "| cat >"])]
ROUTES += [
    ("-o got > got", "stderr"),
    ("-o /dev/stderr 2> got", "stdout"),
    ("-o fifo & cat fifo > got; wait $!", "stdout"),
]
for route, stream in ROUTES:
    Path("got").unlink(missing_ok=True)
    result = run(f'"$PROGRAM" engine {route}')
    assert Path("got").read_text(encoding="utf-8") == picture, "the picture is damaged"
    assert result.returncode == 0 and getattr(result, stream) == result.stdout + result.stderr == report

assert run('"$PROGRAM" engine -o /dev/null > /dev/null').stderr == ""
assert run('"$PROGRAM" engine -o /dev/stdout 2> /dev/full').returncode == 3

# A name that isn't a picture's is refused, and the folder is left just as it was.
Path("other.engine").write_text("stroke 90\n")
before = sorted(os.listdir())
for name in "other.engine", "other.engine/", "handout.png", ".", "..":
    result = run(f'"$PROGRAM" engine -o {name}')
    assert (result.returncode, result.stdout) == (2, "") and ".svg" in result.stderr
    assert sorted(os.listdir()) == before and Path("other.engine").read_text() == "stroke 90\n"
