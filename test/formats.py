#!/usr/bin/env python3
"""Checks that a scan on a backdrop gives the same page and lines in color as in gray, and from a
file, which is read out of order, as from a pipe."""
import random

import manuscript
from ink import clean

noise = random.Random(1)
grain = bytes(12 + byte % 9 for byte in range(256))
leaf = [row * 3 for row in manuscript.Manuscript().rows()] * 3
rows = [noise.randbytes(600 - y // 16).translate(grain) + row + noise.randbytes(301 + y // 16).translate(grain)
        for y, row in enumerate(leaf)]
rows = [noise.randbytes(len(rows[0])).translate(grain) for _ in range(300)] + rows
size, grays = (len(rows[0]), len(rows)), b"".join(rows)

expected = clean([b"P5 %d %d 255\n" % size, grays], "--window", "401")
assert len(expected.boxes) >= 20, "the lines weren't found"
for header, copies in (b"P5 %d %d 255\n", 1), (b"P5 %d %d 65535\n", 2), (b"P6 %d %d 255\n", 3), (b"P6 %d %d 65535\n", 6):
    samples = bytearray(copies * len(grays))
    for copy in range(copies):
        samples[copy::copies] = grays
    with open("scan", "wb") as file:
        file.write(header % size + samples)
    assert clean("scan", "--window", "401") == expected, header
