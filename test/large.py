#!/usr/bin/env python3
"""Runs large planes, and a great many small ones, passes and rejections through the built program.

An argument multiplies the number of rounds, passes or depths.
"""
import ast
import csv
import itertools
import os
import random
import shutil
import subprocess
import sys
import time

sys.dont_write_bytecode = True
sys.path.insert(0, os.path.join(os.path.dirname(__file__), "..", "examples"))
from microscope import Writer

COLORS = [("phase", 1, 0), ("GFP", 3, 1)]
TYPE_CODES = {1: "|u1", 2: "<u2", 4: "<f4"}


def status_of(position, round_, color, depth):
    if color == 1 and round_ % 3 != 1:
        return "not_due"
    if position == 1 and round_ % 4 == 2:
        return "skipped"
    return "lost" if (position + round_ + depth) % 7 == 3 else "filled"


def run(*arguments):
    start = time.monotonic()
    output = subprocess.check_output([os.environ["PROGRAM"], *arguments], text=True)
    print(f"  {arguments[0]}: {time.monotonic() - start:.1f} s")
    return output


def check(*, side, pixel_size, positions, rounds, depths):
    noise = random.Random(1).randbytes(side * side * pixel_size)

    def pixels_at(place):
        stamp = repr(place).encode()
        return stamp + noise[len(stamp):]

    def cells_of(place):
        return [str(place[0]), str(place[1]), COLORS[place[2]][0], str(place[3])]

    grid = list(itertools.product(range(positions), range(rounds), range(2), range(depths)))
    taken = []
    with open("run", "wb") as file:
        writer = Writer(file, width=side, height=side, pixel_size=pixel_size, order="TPCZ",
                        positions=positions, rounds=rounds, depths=depths, colors=COLORS)
        for place in sorted(grid, key=lambda place: place[1]):
            status = status_of(*place)
            if status == "filled":
                writer.plane(pixels_at(place))
                taken.append(place)
            elif status == "lost":
                writer.record("LOST", 1, 1)
            elif status == "skipped" and place[2:] == (0, 0):
                writer.record("SKIP", *place)
    print(f"{len(taken)} planes in {os.path.getsize('run')} bytes")

    assert " 0 uncertain" in run("info", "run")
    for row, place in zip(csv.reader(run("label", "run").splitlines()[1:]), taken, strict=True):
        assert row[4:8] == cells_of(place), row

    run("extract", "run", "out")
    with open("out/pixels.npy", "rb") as array, open("out/map.csv") as holes:
        fields = array.read(int.from_bytes(array.read(10)[8:], "little"))
        assert ast.literal_eval(fields.decode()) == {
            "descr": TYPE_CODES[pixel_size],
            "fortran_order": False,
            "shape": (positions, rounds, 2, depths, side, side),
        }
        next(holes)
        for row, place in zip(csv.reader(holes), grid, strict=True):
            assert row[:5] == cells_of(place) + [status_of(*place)], row
            expected = pixels_at(place) if row[4] == "filled" else bytes(len(noise))
            assert array.read(len(noise)) == expected, row
        assert array.read() == b""

    os.remove("run")
    shutil.rmtree("out")


def check_retakes(*, depths):
    """Both rounds' stacks have each depth retaken in a pass of its own. Only round 0's was whole."""
    with open("run", "wb") as file:
        writer = Writer(file, width=1, height=1, pixel_size=1, order="TPCZ", positions=1, rounds=2,
                        depths=depths, colors=COLORS[:1])
        for _ in range(2 * depths - 1):
            writer.plane(b"a")
        for round_, depth in itertools.product(range(2), range(depths)):
            writer.record("RSTR", 0, round_, 0, depth)
            writer.plane(b"b")
    print(f"{2 * depths + 1} passes over stacks of {depths} depths")

    whole = [(depth, 0) for depth in range(depths)]
    mixed = [(3 * depths - 1 + depth, depths + 1 + depth) for depth in range(depths)]
    for options, last_line, cells in [
        ([], "mixed:  1 stack", whole + mixed),
        (["--complete"], "holes:  none", whole),
    ]:
        assert run("extract", "run", "out", *options).splitlines()[-1] == last_line
        with open("out/map.csv") as rows:
            assert [(int(row["plane"]), int(row["pass"])) for row in csv.DictReader(rows)] == cells
        shutil.rmtree("out")

    os.remove("run")


def check_rejections(*, depths):
    """A stack is taken twice, and loses its second take's odd depths and some depths of both."""
    with open("run", "wb") as file:
        writer = Writer(file, width=1, height=1, pixel_size=1, order="TPCZ", positions=1, rounds=1,
                        depths=depths, colors=COLORS[:1])
        for pixels in [b"a", b"b"]:
            writer.record("RSTR", 0, 0, 0, 0)
            for _ in range(depths):
                writer.plane(pixels)

    holes = set(random.Random(1).sample(range(depths), 20_000))
    listed = [str(first + depth) for depth in holes for first in [0, depths]]
    options = ["--reject", f"{depths + 1}-{2 * depths - 1}/2"]
    for at in range(0, len(listed), 1000):
        options += ["--reject", ",".join(listed[at:at + 1000])]
    print(f"{len(listed)} listed rejections among {2 * depths} planes")

    assert run("extract", "run", "out", *options).splitlines()[-1] == "holes:  20000 rejected"
    with open("out/pixels.npy", "rb") as array, open("out/map.csv") as rows:
        assert array.read()[128:] == bytes(0 if z in holes else ord("a") for z in range(depths))
        assert [row["plane"] or row["status"] for row in csv.DictReader(rows)] == [
            "rejected" if depth in holes else str(depth) for depth in range(depths)]

    os.remove("run")
    shutil.rmtree("out")


scale = int(sys.argv[1]) if len(sys.argv) > 1 else 1
check(side=2047, pixel_size=2, positions=2, rounds=3 * scale, depths=2)
check(side=3, pixel_size=4, positions=10, rounds=500 * scale, depths=10)
check(side=300, pixel_size=1, positions=2, rounds=5 * scale, depths=1)
check_retakes(depths=50_000 * scale)
check_rejections(depths=50_000 * scale)
