#!/usr/bin/env python3
"""Lays the stained page on dark backdrops, and compares the lines with what was written."""
import os
import random
import subprocess

import manuscript
from manuscript import HEIGHT, WIDTH, Manuscript

noise = random.Random(1)


def cloth(count, gray, grain):
    return bytes(max(round(noise.gauss(gray, grain)), 0) for _ in range(count))


def surround(rows, border, gray, grain):
    def band():
        return [cloth(len(rows[0]) + 2 * border, gray, grain) for _ in range(border)]

    return band() + [cloth(border, gray, grain) + row + cloth(border, gray, grain) for row in rows] + band()


def boxes_in(printed, border):
    """They're counted from `border` pixels inside the scan's top left."""
    boxes = [map(int, line.split("\t")) for line in printed.splitlines()[1:]]
    return [(left - border, top - border, left + width - border, top + height - border)
            for left, top, width, height in boxes]


written = Manuscript()
leaf = written.rows()
for border, gray, grain in (20, 15, 0), (100, 20, 2), (200, 12, 2):
    manuscript.save("scan.pgm", surround(leaf, border, gray, grain))
    printed = subprocess.check_output([os.environ["PROGRAM"], "scan.pgm", "page.pbm"], text=True)
    found = boxes_in(printed, border)
    assert found == written.boxes, (border, found, written.boxes)

# A billion pixels, with the page repeated 24 times across and 34 times down. Each line's box then
# runs from the first copy to the last.
ACROSS, DOWN, BORDER = 24, 34, 640
width, height = ACROSS * WIDTH + 2 * BORDER, DOWN * HEIGHT + 2 * BORDER
weave = cloth(2 * width, 20, 2)
with subprocess.Popen([os.environ["PROGRAM"], "-", "page.pbm"],
                      stdin=subprocess.PIPE, stdout=subprocess.PIPE) as program:
    program.stdin.write(b"P5 %d %d 255\n" % (width, height))
    for y in range(height):
        start = noise.randrange(width)
        row = bytearray(weave[start:start + width])
        if BORDER <= y < height - BORDER:
            row[BORDER:-BORDER] = leaf[(y - BORDER) % HEIGHT] * ACROSS
        program.stdin.write(row)
    printed, _ = program.communicate()
assert program.returncode == 0
assert boxes_in(printed.decode(), BORDER) == [
    (left, top + copy * HEIGHT, right + (ACROSS - 1) * WIDTH, bottom + copy * HEIGHT)
    for copy in range(DOWN) for left, top, right, bottom in written.boxes]
