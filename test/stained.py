#!/usr/bin/env python3
"""Cleans stained pages with the default options, and compares the results with what was written."""
import manuscript
from ink import clean
from manuscript import HEIGHT, WIDTH, Manuscript

for seed, slope in enumerate([0, 0.03, -0.07]):
    written = Manuscript(slope, seed)
    manuscript.save("scan.pgm", written.rows())
    found = clean("scan.pgm")
    bits = found.page.removeprefix(b"P4\n%d %d\n" % (WIDTH, HEIGHT))
    black = {(at % WIDTH, at // WIDTH) for at in range(WIDTH * HEIGHT) if bits[at // 8] << at % 8 & 128}

    dark = {pixel for pixel, shade in written.ink.items() if shade == manuscript.DARK}
    faint = written.ink.keys() - dark
    assert dark <= black, "dark ink was lost"
    assert len(faint & black) >= 0.99 * len(faint), "hairlines were lost"
    assert not written.ghosts & black, "the other side's writing shows"
    assert len(black - written.ink.keys()) <= 0.001 * len(black), "stains show"
    assert found.boxes == written.boxes, (found.boxes, written.boxes)
