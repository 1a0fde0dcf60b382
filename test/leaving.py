#!/usr/bin/env python3
"""Leaves the built program, $PROGRAM, after something else has got at the file of a large plan."""
import os
import signal

from planner import Planner, piece, straight, write_plan

PIECES = 9999


def leave_after(name, meddle, by_signal=None):
    """Lays the last piece, meddles once that's saved, and returns the file, exit code and output."""
    laid = [piece(1, at % 100 * 200, at // 100 * 50) for at in range(PIECES - 1)]
    file = write_plan(name, [(straight(200), PIECES)], laid)
    opened = file.read_text()
    with Planner(file) as planner:
        planner.press(b" ")
        planner.read_until(lambda: file.read_text() != opened)

        # The next key is only shown once the save has finished.
        planner.press(b"+", b"zoom")
        file.unlink()
        meddle(file)
        if by_signal:
            planner.program.send_signal(by_signal)
        else:
            planner.press(b"q")
        code = planner.wait_for_exit()
        return file, code, planner.output


def pieces_in(text):
    return text.count(b'"part":1')


def deleted_file_is_saved_again():
    file, code, output = leave_after("deleted.json", lambda file: None)
    assert code == 0 and pieces_in(output) == 0 and pieces_in(file.read_bytes()) == PIECES


def replaced_file_is_left_alone():
    file, code, output = leave_after("replaced.json", lambda file: file.write_text("shopping list"), signal.SIGTERM)
    assert code == -signal.SIGTERM and pieces_in(output) == PIECES
    assert b"something else changed the file" in output and file.read_text() == "shopping list"


def pipe_is_left_alone():
    file, code, output = leave_after("pipe.json", os.mkfifo)
    assert code == 1 and pieces_in(output) == PIECES and file.is_fifo()


deleted_file_is_saved_again()
replaced_file_is_left_alone()
pipe_is_left_alone()
