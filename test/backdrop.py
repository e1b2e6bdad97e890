#!/usr/bin/env python3
"""Lays the stained page on dark backdrops, and compares the lines with what was written."""
import random

import manuscript
from ink import clean, moved
from manuscript import HEIGHT, WIDTH, Manuscript

noise = random.Random(1)


def cloth(count, gray, grain):
    return bytes(max(round(noise.gauss(gray, grain)), 0) for _ in range(count))


def surround(rows, border, gray, grain):
    def band():
        return [cloth(len(rows[0]) + 2 * border, gray, grain) for _ in range(border)]

    return band() + [cloth(border, gray, grain) + row + cloth(border, gray, grain) for row in rows] + band()


written = Manuscript()
leaf = written.rows()
for border, gray, grain in (20, 15, 0), (100, 20, 2), (200, 12, 2):
    manuscript.save("scan.pgm", surround(leaf, border, gray, grain))
    found = moved(clean("scan.pgm").boxes, -border, -border)
    assert found == written.boxes, (border, found, written.boxes)

# A billion pixels, with the page repeated 24 times across and 34 times down. Each line's box then
# runs from the first copy to the last.
ACROSS, DOWN, BORDER = 24, 34, 640
width, height = ACROSS * WIDTH + 2 * BORDER, DOWN * HEIGHT + 2 * BORDER
weave = cloth(2 * width, 20, 2)


def giant_scan():
    yield b"P5 %d %d 255\n" % (width, height)
    for y in range(height):
        start = noise.randrange(width)
        row = bytearray(weave[start:start + width])
        if BORDER <= y < height - BORDER:
            row[BORDER:-BORDER] = leaf[(y - BORDER) % HEIGHT] * ACROSS
        yield row


assert moved(clean(giant_scan()).boxes, -BORDER, -BORDER) == [
    (left, top + copy * HEIGHT, right + (ACROSS - 1) * WIDTH, bottom + copy * HEIGHT)
    for copy in range(DOWN) for left, top, right, bottom in written.boxes]
