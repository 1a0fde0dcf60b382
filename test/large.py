#!/usr/bin/env python3
"""Runs the built program, $PROGRAM, on plans and on boxes that are far larger than real ones."""
import math
import os
import re
import subprocess
import time
from pathlib import Path

from planner import (
    DEGREE, MM, Planner, angle, curve, length, piece, saved_pieces, square_crossing, straight, write_plan,
)

SHIFT_TAB, DOWN, RIGHT = b"\x1b[Z", b"\x1b[B", b"\x1b[C"
HANDS = ("left", "right")


def switch(straight_leg, radius, degrees, hand):
    return {"switch": [length(straight_leg), length(radius), angle(degrees), hand]}


def curved_ramp(radius, degrees, rise, hand):
    return {"curved_ramp": [length(radius), angle(degrees), length(rise), hand]}


def double_slip(millimeters, degrees):
    return {"double_slip": {"length": length(millimeters), "angle": angle(degrees)}}


def curved_switch(inner, lead, outer, degrees, hand):
    radii = {"inner_radius": length(inner), "outer_radius": length(outer)}
    angles = {"inner_angle": angle(degrees), "outer_angle": angle(degrees)}
    return {"curved_switch": {**radii, **angles, "lead": length(lead), "hand": hand}}


LARGEST_JUNCTIONS = [square_crossing(10_000), double_slip(8284, 45), curved_switch(10_000, 10_000, 10_000, 90, "left")]


def plenty_of(shapes):
    return [(shape, 9999) for shape in shapes]


def run(file, keys):
    """Types the keys and then q, and returns the pieces that are saved."""
    started = time.monotonic()
    with Planner(file, columns=160, rows=50) as planner:
        planner.press(keys + b"q")
        assert planner.wait_for_exit(120) == 0 and b"panic" not in planner.output.lower(), planner.output[-2000:]

    print(f"{file}: {time.monotonic() - started:.1f} s")
    return saved_pieces(file)


def printout(file):
    return subprocess.run([os.environ["PROGRAM"], file, "--print"], capture_output=True, check=True).stdout


def page(file):
    return Path(f"{file}.html").read_text()


def yard_is_closed_and_marked():
    """Of 100 tracks with 99 pieces each, one has a gap. That's closed, and a track is slid onto its neighbor."""
    pieces = [piece(1, 100 + 200 * at, 100 + 50 * track) for track in range(100) for at in range(99)]
    del pieces[-50]
    pieces.sort(key=lambda each: (each["origin"]["point"]["y"], -each["origin"]["point"]["x"]))
    file = write_plan("yard.json", plenty_of([straight(200)]), pieces, table_width=20_000 * MM, table_depth=6000 * MM)
    assert len(run(file, SHIFT_TAB + b"g\r\rms" + DOWN * 4 + b"\rp")) == 9900
    printed = printout(file)
    assert b"99 pieces without headroom" in printed and b"9900  Straight 200" in printed
    assert "class='low'" in page(file)


def write_tower(name, shapes):
    """Lays 100 pieces one above the other, which take turns at the shapes."""
    pieces = [piece(1 + level % len(shapes), 0, 0, z=100 * level) for level in range(100)]
    return write_plan(name, plenty_of(shapes), pieces)


def largest_pieces_are_stacked():
    assert len(run(write_tower("tower.json", [curve(10_000, 180)]), b"x")) == 99
    assert len(run(write_tower("junctions.json", LARGEST_JUNCTIONS), b"xp")) == 99


def helix_has_every_height_on_its_page():
    """It has 9,900 ramps, and its turns don't line up."""
    pieces = []
    for at in range(9900):
        turn = math.radians(29.9 * at)
        pieces.append(piece(1, 600 + 360 * math.sin(turn), 600 - 360 * math.cos(turn), z=7 * at, degrees=29.9 * at))
    file = write_plan("helix.json", plenty_of([curved_ramp(360, 29.9, 7, "left")]), pieces)
    assert len(run(file, b"p")) == 9900
    assert set(re.findall(r"\+(\d+)[<,]", page(file))) == {str(7 * at) for at in range(1, 9901)}


def assert_grid_is_whole(file):
    printed = printout(file)
    assert b"9,900 pieces, 398 open ends" in printed and b"headroom" not in printed


def grid_is_moved_and_mirrored():
    """It has 9,900 crossings, each joined to its four neighbors."""
    pieces = [piece(1, 100 + 180 * at, 100 + 180 * row) for row in range(100) for at in range(99)]
    box = plenty_of([square_crossing(180)])
    file = write_plan("grid.json", box, pieces, table_width=20_000 * MM, table_depth=20_000 * MM)
    assert len(run(file, b"xum" + RIGHT + b"\rp")) == 9900
    assert_grid_is_whole(file)

    # The grid is held at the top of its last column, so it's mirrored to the right.
    assert min(each["origin"]["point"]["x"] for each in run(file, b"mv\r")) > 17_000 * MM
    assert_grid_is_whole(file)


def row_of_switches_is_mirrored():
    """It has 9,900 left switches, whose twin is the last of 1,000 parts."""
    pieces = [piece(1, 100 + 10 * at, 600) for at in range(9900)]
    others = [switch(11 + at, 20, 30, "right") for at in range(998)]
    box = plenty_of([switch(10, 20, 30, "left")] + others + [switch(10, 20, 30, "right")])
    file = write_plan("row.json", box, pieces, table_width=100_000 * MM)
    assert [each["part"] for each in run(file, b"mv\r")] == [1000] * 9900


def hopeless_searches_give_up():
    """One end is off the table, so no run is clear."""
    ends = [piece(1, 900, 600), piece(1, -100, 600, degrees=180)]
    straights = [straight(each) for each in (188, 172, 94, 77, 71, 64, 229, 236, 360)]
    curves = [curve(radius, degrees) for radius in (360, 437, 515, 579) for degrees in (7.5, 15, 30)]
    switches = [switch(188, 437, 24.3, hand) for hand in HANDS]
    junctions = [square_crossing(180), double_slip(188, 24.3)] + [curved_switch(360, 77, 360, 30, hand) for hand in HANDS]
    longest = [curve(10_000, 90), curve(10_000, 180), straight(10_000)]
    loosest = {"position": 50 * MM, "heading": 45 * DEGREE, "height": 50 * MM}
    for name, shapes, slack in [
        ("catalog.json", straights + curves + switches, {}),
        ("loose.json", straights + curves + switches, loosest),
        ("small-box.json", straights[:2] + curves[:4], {}),
        ("thousand.json", [straight(50 + at) for at in range(1000)], loosest),
        ("longest.json", straights + longest, loosest),
        ("full-catalog.json", straights + curves + switches + junctions, {}),
        ("loose-junctions.json", junctions, loosest),
        ("longest-junctions.json", straights + LARGEST_JUNCTIONS, loosest),
    ]:
        file = write_plan(name, plenty_of(shapes), ends, slack=slack)
        assert len(run(file, SHIFT_TAB + b"g\r")) == 2


yard_is_closed_and_marked()
largest_pieces_are_stacked()
helix_has_every_height_on_its_page()
grid_is_moved_and_mirrored()
row_of_switches_is_mirrored()
hopeless_searches_give_up()
