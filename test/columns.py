#!/usr/bin/env python3
"""Reads stained pages as spreads, and a billion pixels of them as many columns."""
import math
import os
import subprocess

import manuscript
from manuscript import HEIGHT, WIDTH, Manuscript


def clean(rows, *options):
    """Returns the page, and the boxes in each block."""
    manuscript.save("scan.pgm", rows)
    # STET_CORES lets the count of threads go above this machine's.
    printed = subprocess.check_output([os.environ["PROGRAM"], "scan.pgm", "page.pbm", *options],
                                      env={**os.environ, "STET_CORES": "16"}, timeout=60)
    blocks = {}
    for line in printed.splitlines()[1:]:
        left, top, width, height, *number = map(int, line.split())
        blocks.setdefault(tuple(number), []).append((left, top, left + width, top + height))
    with open("page.pbm", "rb") as file:
        return file.read(), list(blocks.values())


def moved(boxes, across, down=0):
    return [(left + across, top + down, right + across, bottom + down) for left, top, right, bottom in boxes]


def folded(row, depth, width):
    shade = lambda x: 1 - depth * math.exp(-((x - WIDTH) / width) ** 2)
    return row[:WIDTH - 90] + bytes(round(row[x] * shade(x)) for x in range(WIDTH - 90, WIDTH + 90)) + row[WIDTH + 90:]


level, falling, rising = Manuscript(), Manuscript(0.04, seed=2), Manuscript(-0.03, seed=3)
rows_of = {page: page.rows() for page in (level, falling, rising)}
for verso, recto, depth, width in (level, level, 0, 1), (falling, rising, 0.7, 6), (rising, level, 0.8, 30):
    spread = [folded(left + right, depth, width) for left, right in zip(rows_of[verso], rows_of[recto])]
    expected = [verso.boxes, moved(recto.boxes, WIDTH)]
    page, _ = clean(spread)
    assert clean(spread, "--columns", "ltr") == (page, expected), (depth, width)
    assert clean(spread, "--columns", "rtl") == (page, expected[::-1]), (depth, width)

for across, down, thread_counts in (7, 2, (1, 2, 3, 7, 16)), (24, 36, (4,)):
    giant = [row * across for row in rows_of[level]] * down
    expected = [[box for copy in range(down) for box in moved(level.boxes, column * WIDTH, copy * HEIGHT)]
                for column in range(across)]
    for threads in thread_counts:
        assert clean(giant, "--columns", "ltr", "-j", str(threads))[1] == expected, (across, threads)
os.remove("scan.pgm")
