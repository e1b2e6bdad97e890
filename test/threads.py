#!/usr/bin/env python3
"""Checks that real threads, in any number, give the same page and the same lines."""
import random

import manuscript
from ink import clean

# In the maze, 40% of the pixels are faint and a few are strong, so shapes wind through every seam.
shades = bytes([0] + [150] * 102 + [220] * 153)
noise = random.Random(1)
maze = [noise.randbytes(8001).translate(shades) for _ in range(5000)]
writing = [row * 6 for row in manuscript.Manuscript().rows()] * 6
grain = bytes(12 + byte % 9 for byte in range(256))
askew = [noise.randbytes(400 - y // 16).translate(grain) + row + noise.randbytes(y // 16).translate(grain)
         for y, row in enumerate(writing)]

for rows in maze, writing, askew:
    manuscript.save("scan.pgm", rows)
    expected = clean("scan.pgm", threads=1)
    assert len(set(expected.page)) > 50, "the page is all but blank"
    for threads in 2, 3, 4, 7, 16:
        assert clean("scan.pgm", threads=threads) == expected, f"{threads} threads differ from one"
