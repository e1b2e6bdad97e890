#!/usr/bin/env python3
"""Shrinks stained pages, up to a billion pixels of them, and checks every pixel and box."""
import functools
import io
import operator
import os

import manuscript
from ink import clean


def unpacked(outcome):
    """Returns the page's width, its rows as numbers, and the boxes."""
    with io.BytesIO(outcome.page) as page:
        assert page.readline() == b"P4\n"
        width, height = map(int, page.readline().split())
        rows = [int.from_bytes(page.read((width + 7) // 8), "big") >> -width % 8 for _ in range(height)]
        assert not page.read()
    return width, rows, outcome.boxes


@functools.cache
def shrunk_row(row, width, factor):
    bits = f"{row:0{width}b}"
    return int("".join("01"["1" in bits[x:x + factor]] for x in range(0, width, factor)), 2)


def shrunk_box(factor, left, top, right, bottom):
    last_x, last_y = (right - 1) // factor, (bottom - 1) // factor
    return left // factor, top // factor, last_x + 1, last_y + 1


def shrunk(factor, width, rows, boxes):
    merged = [functools.reduce(operator.or_, rows[y:y + factor]) for y in range(0, len(rows), factor)]
    return ((width - 1) // factor + 1, [shrunk_row(row, width, factor) for row in merged],
            [shrunk_box(factor, *box) for box in boxes])


leaf = manuscript.Manuscript().rows()
for across, down, factors, thread_counts in (1, 2, range(1, 65), (1, 3, 16)), (24, 36, (2, 7, 64), (4,)):
    manuscript.save("scan.pgm", [row * across for row in leaf] * down)
    full = unpacked(clean("scan.pgm", threads=16))
    assert len(full[2]) == down * manuscript.LINE_COUNT
    for factor in factors:
        expected = shrunk(factor, *full)
        for threads in thread_counts:
            small = clean("scan.pgm", "--shrink", str(factor), threads=threads)
            assert unpacked(small) == expected, (across, factor, threads)
os.remove("scan.pgm")
