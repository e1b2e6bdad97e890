#!/usr/bin/env python3
"""Lays the stained page on dark backdrops, and compares the lines with what was written."""
import os
import random
import subprocess

import manuscript
from manuscript import Manuscript

noise = random.Random(1)


def cloth(count, gray, grain):
    return bytes(max(round(noise.gauss(gray, grain)), 0) for _ in range(count))


def surround(rows, border, gray, grain):
    def band():
        return [cloth(len(rows[0]) + 2 * border, gray, grain) for _ in range(border)]

    return band() + [cloth(border, gray, grain) + row + cloth(border, gray, grain) for row in rows] + band()


def boxes_found(rows, border):
    """They're counted from `border` pixels inside the scan's top left."""
    manuscript.save("scan.pgm", rows)
    printed = subprocess.check_output([os.environ["PROGRAM"], "scan.pgm", "page.pbm"], text=True)
    boxes = [map(int, line.split("\t")) for line in printed.splitlines()[1:]]
    return [(left - border, top - border, left + width - border, top + height - border)
            for left, top, width, height in boxes]


written = Manuscript()
leaf = written.rows()
for border, gray, grain in (20, 15, 0), (100, 20, 2), (200, 12, 2):
    found = boxes_found(surround(leaf, border, gray, grain), border)
    assert found == written.boxes, (border, found, written.boxes)
