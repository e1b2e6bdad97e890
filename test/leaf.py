#!/usr/bin/env python3
"""Lays the stained page on a gray backdrop beside a ruler, and says where it is with --leaf."""
import os
import subprocess

from manuscript import HEIGHT, WIDTH, Manuscript

LEFT, TOP = 203, 117
written = Manuscript()
leaf = written.rows()


def scan(across, down, gray):
    """The page is repeated across and down, and the ruler is to its right."""
    width, height = 2 * LEFT + across * WIDTH, 2 * TOP + down * HEIGHT
    yield b"P5 %d %d 255\n" % (width, height)
    for y in range(height):
        row = bytearray([gray]) * width
        if TOP <= y < height - TOP:
            row[LEFT:-LEFT] = leaf[(y - TOP) % HEIGHT] * across
        row[-120:-40] = bytes([30 if y % 12 < 2 else 235]) * 30 + bytes([235]) * 50
        yield row


def clean(rows, *options):
    with subprocess.Popen([os.environ["PROGRAM"], "-", "page.pbm", *options],
                          stdin=subprocess.PIPE, stdout=subprocess.PIPE) as program:
        program.stdin.writelines(rows)
        printed, _ = program.communicate()
    assert program.returncode == 0
    boxes = [map(int, line.split()) for line in printed.splitlines()[1:]]
    with open("page.pbm", "rb") as file:
        return file.read(), [(left - LEFT, top - TOP, left + width - LEFT, top + height - TOP)
                             for left, top, width, height in boxes]


# The last has a billion pixels.
for across, down, gray in (1, 1, 20), (1, 1, 70), (24, 34, 100):
    page, found = clean(scan(across, down, gray), "--leaf", f"{LEFT},{TOP},{across * WIDTH},{down * HEIGHT}")
    assert found == [(left, top + copy * HEIGHT, right + (across - 1) * WIDTH, bottom + copy * HEIGHT)
                     for copy in range(down) for left, top, right, bottom in written.boxes], gray
    assert page == clean(scan(across, down, gray))[0], "the option changed the page"
