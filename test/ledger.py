#!/usr/bin/env python3
"""Reads a billion pixels of squared paper, with long and short entries. Half are beside a hatched picture."""
import functools
import os

from ink import clean

SIDE, SQUARE = 32_000, 40
INK, PAPER = b"\x1e", b"\xdc"
LEFT, LETTER_HEIGHT, PICTURE_LEFT = 100, 20, 16_000

# Each entry's top, and how many letters it has. Most rows of squares are empty.
ENTRIES = {top: 600 if top % 3 else 4 for top in range(SQUARE + 10, SIDE, 4 * SQUARE)}


@functools.cache
def draw(letter, letters, hatching, is_rule):
    row = bytearray(INK * SIDE if is_rule else (PAPER * 10 + INK * 2 + PAPER * (SQUARE - 12)) * (SIDE // SQUARE))
    for x, gray in enumerate(letter * letters, LEFT):
        row[x] = min(row[x], gray)
    for x in hatching:
        row[x:x + 3] = INK * 3
    return bytes(row)


def row_at(y):
    """Each letter is an n."""
    down = y % SQUARE - 10
    letters = ENTRIES.get(y - down, 0) if 0 <= down < LETTER_HEIGHT else 0
    letter = (INK * 17 if down < 3 else INK * 4 + PAPER * 9 + INK * 4) + PAPER * 7
    hatching = range(PICTURE_LEFT + y % 10, SIDE - 100, 10) if y < SIDE // 2 else ()
    return draw(letter, letters, hatching, y % SQUARE < 2)


with open("scan.pgm", "wb") as file:
    file.write(b"P5 %d %d 255\n" % (SIDE, SIDE))
    file.writelines(map(row_at, range(SIDE)))
boxes = clean("scan.pgm", page="/dev/null").boxes
os.remove("scan.pgm")

assert len(boxes) == len(ENTRIES), len(boxes)
for (left, top, right, bottom), (entry_top, letters) in zip(boxes, ENTRIES.items()):
    assert left <= LEFT and LEFT + 24 * letters - 7 <= right, (entry_top, left, right)
    assert entry_top - 2 * SQUARE <= top <= entry_top, (entry_top, top)
    assert entry_top + LETTER_HEIGHT <= bottom <= entry_top + 2 * SQUARE, (entry_top, top, bottom)
