#!/usr/bin/env python3
"""Strikes through lines of the stained page, and compares the boxes with what was written."""
import math

import manuscript
from ink import clean
from manuscript import DARK, WIDTH, X_HEIGHT, Manuscript


def strike(written, number, thickness, waver):
    left, _, right, _ = written.boxes[number]
    for x in range(left, right):
        middle = 95 + 64 * number - X_HEIGHT / 2 + written.slope * (x - WIDTH / 2) + waver * math.sin(x / 40)
        top = round(middle - thickness / 2)
        for y in range(top, top + thickness):
            written.ink[x, y] = DARK


# The fifth line is a short one.
for slope, numbers, thickness, waver in [
    (0, [2], 2, 0), (0, [2, 3, 4], 8, 0), (0, range(11), 4, 1.5), (0.03, [2, 4], 3, 0), (-0.07, range(11), 6, 1),
]:
    written = Manuscript(slope)
    for number in numbers:
        strike(written, number, thickness, waver)
    manuscript.save("scan.pgm", written.rows())
    found = clean("scan.pgm", page="/dev/null").boxes
    assert found == written.boxes, (slope, thickness, waver, found, written.boxes)
