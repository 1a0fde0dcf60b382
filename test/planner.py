"""What the scripts share: writing a plan's file, and driving the built program, $PROGRAM."""
import fcntl
import json
import os
import pty
import select
import struct
import subprocess
import termios
import time
from pathlib import Path

# A file has nanometers, and thousandths of a degree. The functions here take mm and degrees.
MM = 1_000_000
DEGREE = 1000


def length(millimeters):
    return round(millimeters * MM)


def angle(degrees):
    return round(degrees * DEGREE)


def straight(millimeters):
    return {"straight": length(millimeters)}


def curve(radius, degrees):
    return {"curve": [length(radius), angle(degrees)]}


def square_crossing(millimeters):
    return {"crossing": [length(millimeters), length(millimeters), angle(90), "left"]}


def piece(part, x, y, z=0, degrees=0):
    point = {"x": length(x), "y": length(y), "z": length(z)}
    return {"part": part, "origin": {"point": point, "heading": angle(degrees) % angle(360)}}


def write_plan(name, box, pieces, **settings):
    """Takes (shape, number owned) for each part in the box. The parts get the ids from 1 on."""
    parts = [[at + 1, {"shape": shape, "owned": owned}] for at, (shape, owned) in enumerate(box)]
    file = Path(name)
    file.write_text(json.dumps({"settings": settings, "parts": parts, "pieces": pieces}))
    return file


def saved_pieces(file):
    return json.loads(file.read_text())["pieces"]


class Planner:
    """The program on a terminal of its own, from its first screen to the end of the `with`.

    `output` is all that it has written, and `reply` is what it wrote since the last keys.
    """

    def __init__(self, file, columns=80, rows=24):
        self.file = file
        self.keyboard, self.terminal = pty.openpty()
        fcntl.ioctl(self.terminal, termios.TIOCSWINSZ, struct.pack("4H", rows, columns, 0, 0))
        streams = {name: self.terminal for name in ("stdin", "stdout", "stderr")}
        self.program = subprocess.Popen([os.environ["PROGRAM"], file], **streams)
        self.output = self.reply = b""

    def __enter__(self):
        try:
            self.read_until(lambda: b"Table" in self.output)
        except BaseException:
            self.__exit__()
            raise
        return self

    def __exit__(self, *_):
        self.program.kill()
        self.program.wait()
        os.close(self.terminal)
        os.close(self.keyboard)

    def read_until(self, is_done, seconds=30):
        deadline = time.monotonic() + seconds
        while True:
            was_done = is_done()
            while select.select([self.keyboard], [], [], 0.02)[0]:
                chunk = os.read(self.keyboard, 65536)
                self.output += chunk
                self.reply += chunk
            if was_done:
                return
            assert time.monotonic() < deadline, (f"{self.file} took over {seconds} s", self.output[-500:])

    def press(self, keys, shows=b"", seconds=30):
        self.reply = b""
        os.write(self.keyboard, keys)
        self.read_until(lambda: shows in self.reply, seconds)

    def wait_for_exit(self, seconds=30):
        """Returns the exit code, or minus the signal that ended the program."""
        self.read_until(lambda: self.program.poll() is not None, seconds)
        return self.program.returncode
