#!/usr/bin/env python3
"""Times the searches of the built program, $PROGRAM, and sends it signals while they run."""
import fcntl
import json
import os
import pty
import random
import re
import select
import signal
import struct
import subprocess
import termios
import time
from pathlib import Path

MM = 1_000_000


def straight(length):
    return {"straight": length * MM}


def curve(radius, degrees):
    return {"curve": [radius * MM, round(degrees * 1000)]}


def write_plan(name, laid, spare, **settings):
    """Takes (shape, x, y, degrees) for each piece that's laid, and (shape, count) for the spares."""
    owned = [(shape, 1) for shape, *_ in laid] + spare
    file = Path(name)
    file.write_text(json.dumps({
        "settings": settings,
        "parts": [[at + 1, {"shape": shape, "owned": count}] for at, (shape, count) in enumerate(owned)],
        "pieces": [
            {"part": at + 1, "origin": {"point": {"x": x * MM, "y": y * MM}, "heading": degrees * 1000}}
            for at, (_, x, y, degrees) in enumerate(laid)
        ],
    }))
    return file


class Planner:
    """The program, on a terminal of 80 by 24. `output` is what it wrote since the last keys."""

    def __init__(self, file):
        self.keyboard, self.terminal = pty.openpty()
        fcntl.ioctl(self.terminal, termios.TIOCSWINSZ, struct.pack("4H", 24, 80, 0, 0))
        streams = {name: self.terminal for name in ("stdin", "stdout", "stderr")}
        self.program = subprocess.Popen([os.environ["PROGRAM"], file], **streams)
        self.output = b""

    def __enter__(self):
        return self

    def __exit__(self, *_):
        self.program.kill()
        self.program.wait()
        os.close(self.terminal)
        os.close(self.keyboard)

    def read_until(self, is_done, seconds):
        deadline = time.monotonic() + seconds
        while True:
            was_done = is_done()
            while select.select([self.keyboard], [], [], 0.02)[0]:
                self.output += os.read(self.keyboard, 65536)
            if was_done:
                return
            assert time.monotonic() < deadline, f"{self.program.args[1]} took over {seconds} s"

    def press(self, keys, shows=b"", seconds=30):
        self.output = b""
        os.write(self.keyboard, keys)
        self.read_until(lambda: shows in self.output, seconds)

    def pick_gap(self):
        """The gap leads from the last piece's far end to the start of the piece before it."""
        point = json.loads(self.program.args[1].read_text())["pieces"][-2]["origin"]["point"]
        goal = f"B is at ({point['x'] // MM}, {point['y'] // MM})".encode()
        self.press(b"g", b"B is at")
        while goal not in self.output:
            self.press(b"\t", b"B is at")


def search(file, seconds):
    """Returns the screen that has the search's answer."""
    with Planner(file) as planner:
        planner.press(b"", b"Table")
        planner.pick_gap()
        started = time.monotonic()
        planner.press(b"\r", b"Tried runs", seconds)
        print(f"{file}: {time.monotonic() - started:.1f} s")
        return planner.output.decode()


def interrupt_search(file, by_signal, delay=0):
    """Sends the signal during a search, while the plan has a part that can't be saved."""
    with Planner(file) as planner:
        planner.press(b"", b"Table")
        changed = file.read_text() + " "
        file.write_text(changed)
        planner.press(b"a\t123\t1\r", b"Not saved")
        planner.pick_gap()
        planner.press(b"\r")
        time.sleep(delay)
        planner.program.send_signal(by_signal)
        planner.read_until(lambda: planner.program.poll() is not None, 1.5)

        assert planner.program.returncode == -by_signal, planner.output[-300:]
        assert b'{"straight":123000000}' in planner.output, planner.output[-300:]
        assert b"something else changed the file" in planner.output and file.read_text() == changed


# Four half circles lie around a gap, and every run has to cross the straight in its middle.
garden = write_plan(
    "garden.json",
    [(curve(radius, 180), 4000 + radius, 500, 90) for radius in (3000, 3200, 3400, 3600)]
    + [(straight(2700), 4000, 500, 90), (straight(300), 5500, 1700, 0), (straight(300), 2200, 1700, 0)],
    [(straight(length), 20) for length in (150, 300, 600)] + [(curve(600, 30), 24), (curve(1200, 22.5), 16)],
    table_width=8000 * MM,
    table_depth=5000 * MM,
)
screen = search(garden, 3)
assert re.findall(r"\d+ pieces, \S+ mm off, \d+ marked", screen)[0] == "5 pieces, 0 mm off, 1 marked"
assert "5 × Straight 600" in screen
interrupt_search(garden, signal.SIGTERM)


def draw_plan(name, draw):
    """Draws long track around a gap, which a straight crosses so that every run is marked."""
    radius = draw.choice([2500, 5000, 9000])
    count, spacing = draw.choice([(4, 200), (40, 20), (40, 0), (200, 2)])
    degrees = draw.choice([90, 180])
    laid = [(curve(radius + at * spacing, degrees), 20_000 + radius + at * spacing, 20_700, 90) for at in range(count)]

    # The gap ends at a straight, or at a crossing whose routes are as long as they can be.
    goal = draw.choice([straight(300), {"crossing": [10_000 * MM, 10_000 * MM, 90_000, "left"]}])
    length = draw.choice([20, 150, 400])
    laid += [(straight(9000), 20_000 + 2 * length, 16_500, 90), (goal, 20_000 + 5 * length, 21_000, 0)]
    laid += [(straight(300), 19_700, 21_000, 0)]
    spare = [(straight(length * share // 2), 20) for share in (1, 2, 4)]
    spare += [(curve(2 * length, 30), 24), (curve(*draw.choice([(4 * length, 22.5), (10_000, 180)])), 16)]
    slack = draw.choice([{}, {"position": 50 * MM, "heading": 45_000}])
    return write_plan(name, laid, spare, table_width=40_000 * MM, table_depth=40_000 * MM, slack=slack)


# Whatever is on the table, a search ends within a few seconds, and a signal doesn't wait for it.
for seed in range(12):
    draw = random.Random(seed)
    drawn = draw_plan(f"drawn-{seed}.json", draw)
    search(drawn, 6)
    interrupt_search(drawn, draw.choice([signal.SIGTERM, signal.SIGHUP, signal.SIGINT]), draw.uniform(0, 0.2))
