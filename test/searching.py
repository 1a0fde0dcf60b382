#!/usr/bin/env python3
"""Times the searches of the built program, $PROGRAM, and sends it signals while they run."""
import random
import re
import signal
import time

from planner import DEGREE, MM, Planner, curve, piece, saved_pieces, square_crossing, straight, write_plan


def own_parts(laid):
    """Takes (shape, x, y, degrees) for each piece, and returns a part for each, and the pieces."""
    parts = [(shape, 1) for shape, *_ in laid]
    return parts, [piece(at + 1, x, y, degrees=degrees) for at, (_, x, y, degrees) in enumerate(laid)]


def pick_gap(planner):
    """The gap leads from the last piece's far end to the start of the piece before it."""
    point = saved_pieces(planner.file)[-2]["origin"]["point"]
    goal = f"B is at ({point['x'] // MM}, {point['y'] // MM})".encode()
    planner.press(b"g", b"B is at")
    while goal not in planner.reply:
        planner.press(b"\t", b"B is at")


def search(file, seconds):
    """Returns the screen that has the search's answer."""
    with Planner(file) as planner:
        pick_gap(planner)
        started = time.monotonic()
        planner.press(b"\r", b"Tried runs", seconds)
        print(f"{file}: {time.monotonic() - started:.1f} s")
        return planner.reply.decode()


def interrupt_search(file, by_signal, delay=0):
    """Sends the signal during a search, while the plan has a part that can't be saved."""
    with Planner(file) as planner:
        changed = file.read_text() + " "
        file.write_text(changed)
        planner.press(b"a\t123\t1\r", b"Not saved")
        pick_gap(planner)
        planner.press(b"\r")
        time.sleep(delay)
        planner.program.send_signal(by_signal)

        assert planner.wait_for_exit(1.5) == -by_signal, planner.reply[-300:]
        assert b'{"straight":123000000}' in planner.reply, planner.reply[-300:]
        assert b"something else changed the file" in planner.reply and file.read_text() == changed


def draw_plan(name, draw):
    """Draws long track around a gap, which a straight crosses so that every run is marked."""
    radius = draw.choice([2500, 5000, 9000])
    count, spacing = draw.choice([(4, 200), (40, 20), (40, 0), (200, 2)])
    degrees = draw.choice([90, 180])
    laid = [(curve(radius + at * spacing, degrees), 20_000 + radius + at * spacing, 20_700, 90) for at in range(count)]

    # The gap ends at a straight, or at a crossing whose routes are as long as they can be.
    goal = draw.choice([straight(300), square_crossing(10_000)])
    length = draw.choice([20, 150, 400])
    laid += [(straight(9000), 20_000 + 2 * length, 16_500, 90), (goal, 20_000 + 5 * length, 21_000, 0)]
    laid += [(straight(300), 19_700, 21_000, 0)]
    spare = [(straight(length * share // 2), 20) for share in (1, 2, 4)]
    spare += [(curve(2 * length, 30), 24), (curve(*draw.choice([(4 * length, 22.5), (10_000, 180)])), 16)]
    slack = draw.choice([{}, {"position": 50 * MM, "heading": 45 * DEGREE}])
    parts, pieces = own_parts(laid)
    return write_plan(name, parts + spare, pieces, table_width=40_000 * MM, table_depth=40_000 * MM, slack=slack)


def garden_is_searched_quickly():
    """Four half circles lie around a gap, and every run has to cross the straight in its middle."""
    parts, pieces = own_parts(
        [(curve(radius, 180), 4000 + radius, 500, 90) for radius in (3000, 3200, 3400, 3600)]
        + [(straight(2700), 4000, 500, 90), (straight(300), 5500, 1700, 0), (straight(300), 2200, 1700, 0)]
    )
    spare = [(straight(length), 20) for length in (150, 300, 600)] + [(curve(600, 30), 24), (curve(1200, 22.5), 16)]
    file = write_plan("garden.json", parts + spare, pieces, table_width=8000 * MM, table_depth=5000 * MM)
    screen = search(file, 3)
    assert re.findall(r"\d+ pieces, \S+ mm off, \d+ marked", screen)[0] == "5 pieces, 0 mm off, 1 marked"
    assert "5 × Straight 600" in screen
    interrupt_search(file, signal.SIGTERM)


def any_search_ends_soon():
    """Whatever is on the table, a search ends within a few seconds, and a signal doesn't wait for it."""
    for seed in range(12):
        draw = random.Random(seed)
        file = draw_plan(f"drawn-{seed}.json", draw)
        search(file, 6)
        interrupt_search(file, draw.choice([signal.SIGTERM, signal.SIGHUP, signal.SIGINT]), draw.uniform(0, 0.2))


garden_is_searched_quickly()
any_search_ends_soon()
