"""Runs the built program, $PROGRAM, and reads what it prints and saves."""
import collections
import os
import subprocess

FIELDS = ["left", "top", "width", "height"]

# `page` is the saved file. A box is a line's left, top, right and bottom, and `blocks` has a list of
# those for each block. Without --columns, all the lines are in one.
Outcome = collections.namedtuple("Outcome", "page boxes blocks")


def clean(scan, *options, page="page.pbm", threads=None):
    """`scan` is a file's name, or else the pieces of one to pipe in. The program has to succeed."""
    is_file = isinstance(scan, str)
    command = [os.environ["PROGRAM"], scan if is_file else "-", page, *options]
    variables = dict(os.environ)
    if threads:
        command += ["--threads", str(threads)]
        variables["STET_CORES"] = "16"  # This lets the count go above this machine's.
    with subprocess.Popen(command, env=variables, stdin=subprocess.PIPE, stdout=subprocess.PIPE) as program:
        try:
            program.stdin.writelines([] if is_file else scan)
            printed, _ = program.communicate(timeout=60)
        finally:
            program.kill()
    assert program.returncode == 0, command

    blocks = blocks_in(printed.decode(), "--columns" in options)
    with open(page, "rb") as file:
        return Outcome(file.read(), [box for block in blocks for box in block], blocks)


def blocks_in(printed, has_columns):
    names, *rows = [line.split("\t") for line in printed.splitlines()]
    assert names == FIELDS + ["block"] * has_columns, names
    blocks = []
    for row in rows:
        left, top, width, height, number = map(int, row if has_columns else row + ["1"])
        if number == len(blocks) + 1:
            blocks.append([])
        assert number == len(blocks), row
        blocks[-1].append((left, top, left + width, top + height))
    return blocks


def moved(boxes, across, down):
    return [(left + across, top + down, right + across, bottom + down) for left, top, right, bottom in boxes]
