#!/usr/bin/env python3
"""Reads stained pages as spreads, and a billion pixels of them as many columns."""
import math
import os

import manuscript
from ink import clean, moved
from manuscript import HEIGHT, WIDTH, Manuscript


def folded(row, depth, width):
    shade = lambda x: 1 - depth * math.exp(-((x - WIDTH) / width) ** 2)
    return row[:WIDTH - 90] + bytes(round(row[x] * shade(x)) for x in range(WIDTH - 90, WIDTH + 90)) + row[WIDTH + 90:]


level, falling, rising = Manuscript(), Manuscript(0.04, seed=2), Manuscript(-0.03, seed=3)
rows_of = {page: page.rows() for page in (level, falling, rising)}
for verso, recto, depth, width in (level, level, 0, 1), (falling, rising, 0.7, 6), (rising, level, 0.8, 30):
    spread = [folded(left + right, depth, width) for left, right in zip(rows_of[verso], rows_of[recto])]
    expected = [verso.boxes, moved(recto.boxes, WIDTH, 0)]
    manuscript.save("scan.pgm", spread)
    page = clean("scan.pgm", threads=16).page
    for direction, blocks in ("ltr", expected), ("rtl", expected[::-1]):
        found = clean("scan.pgm", "--columns", direction, threads=16)
        assert (found.page, found.blocks) == (page, blocks), (direction, depth, width)

for across, down, thread_counts in (7, 2, (1, 2, 3, 7, 16)), (24, 36, (4,)):
    manuscript.save("scan.pgm", [row * across for row in rows_of[level]] * down)
    expected = [[box for copy in range(down) for box in moved(level.boxes, column * WIDTH, copy * HEIGHT)]
                for column in range(across)]
    for threads in thread_counts:
        assert clean("scan.pgm", "--columns", "ltr", threads=threads).blocks == expected, (across, threads)
os.remove("scan.pgm")
