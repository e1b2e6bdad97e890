#!/usr/bin/env python3
"""Crops the stained page through its writing, and compares its lines on a backdrop with those that
it has bare."""
import random

import manuscript
from ink import clean, moved
from manuscript import HEIGHT, WIDTH, Manuscript

# These leaves have a box that's off by up to a letter, at one of README.md's limits.
AS_DARK_AS_THE_CLOTH = {48, 72, 75, 185, 214}
SLIVER_AT_A_CORNER = {20, 60, 145}

page = Manuscript().rows()


def boxes(rows, border):
    manuscript.save("scan.pgm", rows)
    return moved(clean("scan.pgm", page="/dev/null").boxes, -border, -border)


for seed in range(220):
    rng = random.Random(seed)
    width, height = rng.randint(300, 900), rng.randint(200, 600)
    left, top = rng.randint(60, WIDTH - width), rng.randint(40, HEIGHT - height)
    leaf = [row[left:left + width] for row in page[top:top + height]]
    border, gray, grain = rng.choice([3, 20, 100]), rng.choice([0, 12, 20, 35, 48]), rng.choice([0, 2, 2, 4, 6])
    weave = bytes(max(round(rng.gauss(gray, grain)), 0) for _ in range(5000))

    def cloth(count):
        start = rng.randrange(len(weave) - count)
        return weave[start:start + count]

    def band():
        return [cloth(width + 2 * border) for _ in range(border)]

    bare = boxes(leaf, 0)
    laid = boxes(band() + [cloth(border) + row + cloth(border) for row in leaf] + band(), border)
    assert len(laid) == len(bare), f"seed {seed}: lines were joined, split or hidden"
    assert (laid != bare) == (seed in AS_DARK_AS_THE_CLOTH | SLIVER_AT_A_CORNER), (seed, laid, bare)
