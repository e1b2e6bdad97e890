#!/usr/bin/env python3
"""Pipes a scan of a billion pixels through the program, and checks every pixel of the page.

One faint hairline starts at a strong pixel, and winds down and up the whole page a thousand times.
Halfway across, it has a gap of one pixel. Lone strong dots lie between its turns."""
import io
import itertools

from ink import clean

SIDE = 32_000
PAPER, FAINT, STRONG = 200, 160, 20
COLUMNS = range(16, SIDE, 32)
GAP_X, GAP_Y = COLUMNS[500], 20_000  # The hairline is on its way down here.


def draw(y):
    row = bytearray([PAPER]) * SIDE
    for turn, x in enumerate(COLUMNS):
        row[x] = FAINT
        if x != COLUMNS[-1] and y == (0 if turn % 2 else SIDE - 1):
            row[x:x + 32] = [FAINT] * 32
    if y == 0:
        row[COLUMNS[0]] = STRONG
    if y == GAP_Y:
        row[::32] = [STRONG] * (SIDE // 32)
        row[GAP_X] = PAPER
    return row


def expected_bits(y):
    last_kept = GAP_X if y < GAP_Y else GAP_X - 1
    is_black = [gray == STRONG or (gray == FAINT and x <= last_kept) for x, gray in enumerate(draw(y))]
    return int("".join("01"[bit] for bit in is_black), 2).to_bytes(SIDE // 8, "big")


def each_row(make_row):
    """Only makes the rows that differ from the one above."""
    for y in range(SIDE):
        if y in (0, 1, GAP_Y, GAP_Y + 1, SIDE - 1):
            row = make_row(y)
        yield row


scan = itertools.chain([b"P5 %d %d 255\n" % (SIDE, SIDE)], each_row(draw))
with io.BytesIO(clean(scan).page) as page:
    assert page.readline() + page.readline() == b"P4\n%d %d\n" % (SIDE, SIDE)
    for y, bits in enumerate(each_row(expected_bits)):
        assert page.read(SIDE // 8) == bits, f"row {y} is wrong"
    assert not page.read()
