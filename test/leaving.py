#!/usr/bin/env python3
"""Leaves the built program, $PROGRAM, after something else has got at the file of a large plan."""
import fcntl
import json
import os
import pty
import select
import signal
import struct
import subprocess
import termios
import time
from pathlib import Path

MM = 1_000_000
PIECES = 9999


def leave_after(file, meddle, by_signal=None):
    """Lays the last piece, meddles once that's saved, and returns the exit code and the output."""
    points = [{"x": at % 100 * 200 * MM, "y": at // 100 * 50 * MM} for at in range(PIECES - 1)]
    opened = json.dumps({
        "parts": [[1, {"shape": {"straight": 200 * MM}, "owned": PIECES}]],
        "pieces": [{"part": 1, "origin": {"point": point}} for point in points],
    })
    file.write_text(opened)

    keyboard, terminal = pty.openpty()
    fcntl.ioctl(terminal, termios.TIOCSWINSZ, struct.pack("4H", 24, 80, 0, 0))
    program = subprocess.Popen([os.environ["PROGRAM"], file], stdin=terminal, stdout=terminal, stderr=terminal)
    output = bytearray()

    def read_until(is_done):
        deadline = time.monotonic() + 60
        while True:
            was_done = is_done()
            while select.select([keyboard], [], [], 0.05)[0]:
                output.extend(os.read(keyboard, 65536))
            if was_done:
                return
            assert time.monotonic() < deadline, (file, output[-500:])

    try:
        read_until(lambda: b"Table" in output)
        os.write(keyboard, b" ")
        read_until(lambda: file.read_text() != opened)

        # The next key is only shown once the save has finished.
        os.write(keyboard, b"+")
        read_until(lambda: b"zoom" in output)
        file.unlink()
        meddle(file)
        if by_signal:
            program.send_signal(by_signal)
        else:
            os.write(keyboard, b"q")
        read_until(lambda: program.poll() is not None)
    finally:
        program.kill()
        os.close(terminal)
        os.close(keyboard)

    return program.returncode, output


def pieces_in(text):
    return text.count(b'"part":1')


deleted = Path("deleted.json")
code, output = leave_after(deleted, lambda file: None)
assert code == 0 and pieces_in(output) == 0 and pieces_in(deleted.read_bytes()) == PIECES

replaced = Path("replaced.json")
code, output = leave_after(replaced, lambda file: file.write_text("shopping list"), signal.SIGTERM)
assert code == -signal.SIGTERM and pieces_in(output) == PIECES
assert b"something else changed the file" in output and replaced.read_text() == "shopping list"

pipe = Path("pipe.json")
code, output = leave_after(pipe, os.mkfifo)
assert code == 1 and pieces_in(output) == PIECES and pipe.is_fifo()
