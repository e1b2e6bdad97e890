#!/usr/bin/env python3
"""Lays the stained page on a gray backdrop beside a ruler, and says where it is with --leaf."""
from ink import clean, moved
from manuscript import HEIGHT, WIDTH, Manuscript

LEFT, TOP = 203, 117
written = Manuscript()
leaf = written.rows()


def scan(across, down, gray):
    """The page is repeated across and down, and the ruler is to its right."""
    width, height = 2 * LEFT + across * WIDTH, 2 * TOP + down * HEIGHT
    yield b"P5 %d %d 255\n" % (width, height)
    for y in range(height):
        row = bytearray([gray]) * width
        if TOP <= y < height - TOP:
            row[LEFT:-LEFT] = leaf[(y - TOP) % HEIGHT] * across
        row[-120:-40] = bytes([30 if y % 12 < 2 else 235]) * 30 + bytes([235]) * 50
        yield row


# The last has a billion pixels.
for across, down, gray in (1, 1, 20), (1, 1, 70), (24, 34, 100):
    given = clean(scan(across, down, gray), "--leaf", f"{LEFT},{TOP},{across * WIDTH},{down * HEIGHT}")
    assert moved(given.boxes, -LEFT, -TOP) == [
        (left, top + copy * HEIGHT, right + (across - 1) * WIDTH, bottom + copy * HEIGHT)
        for copy in range(down) for left, top, right, bottom in written.boxes], gray
    assert given.page == clean(scan(across, down, gray)).page, "the option changed the page"
