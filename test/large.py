#!/usr/bin/env python3
"""Runs the built program, $PROGRAM, on a plan and on boxes that are far larger than real ones."""
import fcntl
import json
import math
import os
import pty
import re
import struct
import subprocess
import termios
import time

MM = 1_000_000


def piece(part, x, y, degrees=0):
    return {"part": part, "origin": {"point": {"x": x * MM, "y": y * MM}, "heading": degrees * 1000}}


def curved_switch(inner, lead, outer, angle, hand):
    arcs = {"inner_radius": inner * MM, "inner_angle": angle, "outer_radius": outer * MM, "outer_angle": angle}
    return {"curved_switch": {**arcs, "lead": lead * MM, "hand": hand}}


def write_plan(name, shapes, pieces, **settings):
    parts = [[at + 1, {"shape": shape, "owned": 9999}] for at, shape in enumerate(shapes)]
    with open(name, "w") as file:
        json.dump({"settings": settings, "parts": parts, "pieces": pieces}, file)


def run(name, keys):
    """Types the keys and then q, and returns the pieces that are saved."""
    started = time.monotonic()
    keyboard, terminal = pty.openpty()
    fcntl.ioctl(terminal, termios.TIOCSWINSZ, struct.pack("4H", 50, 160, 0, 0))
    program = subprocess.Popen([os.environ["PROGRAM"], name], stdin=terminal, stdout=terminal)
    os.close(terminal)

    screen = b""
    while b"Table" not in screen:
        screen += os.read(keyboard, 65536)
    os.write(keyboard, keys + b"q")
    try:
        while chunk := os.read(keyboard, 65536):
            screen += chunk
    except OSError:
        pass  # On Linux, this is how a read says that the program has closed the terminal.

    os.close(keyboard)
    assert program.wait() == 0 and b"panic" not in screen.lower(), screen[-2000:]
    print(f"{name}: {time.monotonic() - started:.1f} s")
    with open(name) as file:
        return json.load(file)["pieces"]


# A yard of 100 tracks with 99 pieces each, one of which is missing. The gap is closed, a track is
# slid onto its neighbor, and the result is printed both ways.
yard = [piece(1, 100 + 200 * at, 100 + 50 * track) for track in range(100) for at in range(99)]
del yard[-50]
yard.sort(key=lambda each: (each["origin"]["point"]["y"], -each["origin"]["point"]["x"]))
write_plan("yard.json", [{"straight": 200 * MM}], yard, table_width=20_000 * MM, table_depth=6000 * MM)
assert len(run("yard.json", b"\x1b[Zg\r\rms" + b"\x1b[B" * 4 + b"\rp")) == 9900
printed = subprocess.run([os.environ["PROGRAM"], "yard.json", "--print"], capture_output=True, check=True)
assert b"99 pieces without headroom" in printed.stdout and b"9900  Straight 200" in printed.stdout
assert "class='low'" in open("yard.json.html").read()

# Many of the largest pieces, one above the other.
tower = [piece(1, 0, 0) for _ in range(100)]
for level, each in enumerate(tower):
    each["origin"]["point"]["z"] = level * 100 * MM
write_plan("tower.json", [{"curve": [10_000 * MM, 180_000]}], tower)
assert len(run("tower.json", b"x")) == 99

largest_junctions = [
    {"crossing": [10_000 * MM, 10_000 * MM, 90_000, "left"]},
    {"double_slip": {"length": 8284 * MM, "angle": 45_000}},
    curved_switch(10_000, 10_000, 10_000, 90_000, "left"),
]
for level, each in enumerate(tower):
    each["part"] = 1 + level % 3
write_plan("junctions.json", largest_junctions, tower)
assert len(run("junctions.json", b"xp")) == 99

# A helix of 9,900 ramps, whose turns don't line up. The page has each of its heights.
helix = [piece(1, 0, 0) for _ in range(9900)]
for at, each in enumerate(helix):
    turn = math.radians(29.9 * at)
    x, y = round((600 + 360 * math.sin(turn)) * MM), round((600 - 360 * math.cos(turn)) * MM)
    each["origin"] = {"point": {"x": x, "y": y, "z": 7 * at * MM}, "heading": 29_900 * at % 360_000}
write_plan("helix.json", [{"curved_ramp": [360 * MM, 29_900, 7 * MM, "left"]}], helix)
assert len(run("helix.json", b"p")) == 9900
heights = set(re.findall(r"\+(\d+)[<,]", open("helix.json.html").read()))
assert heights == {str(7 * at) for at in range(1, 9901)}

# A grid of 9,900 crossings, each joined to its four neighbors. All of it is moved and printed.
grid = [piece(1, 100 + 180 * at, 100 + 180 * row) for row in range(100) for at in range(99)]
square = {"crossing": [180 * MM, 180 * MM, 90_000, "left"]}
write_plan("grid.json", [square], grid, table_width=20_000 * MM, table_depth=20_000 * MM)
assert len(run("grid.json", b"xum\x1b[C\rp")) == 9900
printed = subprocess.run([os.environ["PROGRAM"], "grid.json", "--print"], capture_output=True, check=True)
assert b"9,900 pieces, 398 open ends" in printed.stdout and b"headroom" not in printed.stdout

# The grid is held at the top of its last column, so it's mirrored to the right, with its joints.
mirrored = run("grid.json", b"mv\r")
assert min(each["origin"]["point"]["x"] for each in mirrored) > 17_000 * MM
printed = subprocess.run([os.environ["PROGRAM"], "grid.json", "--print"], capture_output=True, check=True)
assert b"9,900 pieces, 398 open ends" in printed.stdout and b"headroom" not in printed.stdout

# A row of 9,900 left switches is mirrored. Their twin is the last of 1,000 parts.
row = [piece(1, 100 + 10 * at, 600) for at in range(9900)]
left, right = ({"switch": [10 * MM, 20 * MM, 30_000, hand]} for hand in ("left", "right"))
others = [{"switch": [(11 + at) * MM, 20 * MM, 30_000, "right"]} for at in range(998)]
write_plan("row.json", [left] + others + [right], row, table_width=100_000 * MM)
assert [each["part"] for each in run("row.json", b"mv\r")] == [1000] * 9900

# Searches that find nothing clear have to give up. One end here is off the table.
ends = [piece(1, 900, 600), piece(1, -100, 600, 180)]
straights = [{"straight": length * MM} for length in (188, 172, 94, 77, 71, 64, 229, 236, 360)]
curves = [{"curve": [radius * MM, angle]} for radius in (360, 437, 515, 579) for angle in (7500, 15000, 30000)]
switches = [{"switch": [188 * MM, 437 * MM, 24300, hand]} for hand in ("left", "right")]
junctions = [square, {"double_slip": {"length": 188 * MM, "angle": 24_300}}]
junctions += [curved_switch(360, 77, 360, 30_000, hand) for hand in ("left", "right")]
loosest = {"position": 50 * MM, "heading": 45_000, "height": 50 * MM}
longest = [{"curve": [10_000 * MM, angle]} for angle in (90_000, 180_000)] + [{"straight": 10_000 * MM}]
for name, shapes, slack in [
    ("catalog.json", straights + curves + switches, {}),
    ("loose.json", straights + curves + switches, loosest),
    ("small-box.json", straights[:2] + curves[:4], {}),
    ("thousand.json", [{"straight": (50 + at) * MM} for at in range(1000)], loosest),
    ("longest.json", straights + longest, loosest),
    ("full-catalog.json", straights + curves + switches + junctions, {}),
    ("loose-junctions.json", junctions, loosest),
    ("longest-junctions.json", straights + largest_junctions, loosest),
]:
    write_plan(name, shapes, ends, slack=slack)
    assert len(run(name, b"\x1b[Zg\r")) == 2
