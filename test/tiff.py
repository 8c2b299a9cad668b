#!/usr/bin/env python3
"""Has the built program write a TIFF of over 4 GiB, one of many pages, and many files.

An argument multiplies the number of rounds, or of files.
"""
import csv
import mmap
import os
import random
import shutil
import struct
import subprocess
import sys
import time

sys.dont_write_bytecode = True
sys.path.insert(0, os.path.join(os.path.dirname(__file__), "..", "examples"))
from microscope import Writer


def extract(*options):
    start = time.monotonic()
    command = [os.environ["PROGRAM"], "extract", "run", "out", "--format", "tiff", *options]
    summary = subprocess.check_output(command, text=True).splitlines()
    print(f"{summary[0]}: {time.monotonic() - start:.1f} s")
    return summary


def read_tags(data):
    """Yields each page's tags, as a count and a value for each id."""
    assert data[:4] == b"II*\0"
    (at,) = struct.unpack_from("<I", data, 4)
    while at:
        (count,) = struct.unpack_from("<H", data, at)
        end = at + 2 + 12 * count
        yield {id_: rest for id_, _, *rest in struct.iter_unpack("<HHII", data[at + 2:end])}
        (at,) = struct.unpack_from("<I", data, end)


def check_file(name, pages, *, tagged):
    """`pages` has each page's label and pixels. Only the first `tagged` have tags."""
    with open(f"out/{name}", "rb") as file, mmap.mmap(file.fileno(), 0, prot=mmap.PROT_READ) as data:
        first = next(read_tags(data))
        (_, start), (_, size) = first[273], first[279]
        offsets = [tags[273][1] for tags in read_tags(data)]
        assert offsets == [start + page * size for page in range(tagged)]
        if tagged == 1:
            assert len(data) == start + len(pages) * size

        def value(id_, width=1):
            count, at = first[id_]
            return data[at:at + count * width]

        labels = [label.encode("utf-16-le") for label, _ in pages]
        assert f"\nimages={len(pages)}\n".encode() in value(270)
        assert value(50838, 4) == struct.pack(f"<{1 + len(labels)}I", 12, *map(len, labels))
        assert value(50839) == b"JIJIlbal" + struct.pack("<I", len(labels)) + b"".join(labels)
        for page, (label, pixels) in enumerate(pages):
            assert data[start + page * size:start + (page + 1) * size] == pixels, label


def start_run(file, *, side, positions, rounds):
    return Writer(file, width=side, height=side, pixel_size=2, order="TPCZ", positions=positions,
                  rounds=rounds, depths=1, colors=[("α", 1, 0)])


def clean_up():
    os.remove("run")
    shutil.rmtree("out")


def check_many_pages(rounds):
    pages = [(f"p0 t{round_} α z0", struct.pack("<Q", round_)) for round_ in range(rounds)]
    with open("run", "wb") as file:
        writer = start_run(file, side=2, positions=1, rounds=rounds)
        for _, pixels in pages:
            writer.plane(pixels)

    for options in [[], ["--complete"]]:
        shutil.rmtree("out", ignore_errors=True)
        assert extract(*options)[-1] == f"file:   p0.tif, {rounds} rounds"
        check_file("p0.tif", pages, tagged=rounds)
    clean_up()


def check_many_files(positions):
    with open("run", "wb") as file:
        writer = start_run(file, side=2, positions=10_000_000, rounds=1)
        for position in range(positions):
            writer.plane(struct.pack("<Q", position))

    names = [f"p{position:07}.tif" for position in range(positions)]
    assert extract()[3:] == [f"file:   {name}, 1 round" for name in names]
    with open("out/map.csv") as rows:
        assert [row["file"] for row in csv.DictReader(rows)] == names
    for position, name in enumerate(names):
        check_file(name, [(f"p{position} t0 α z0", struct.pack("<Q", position))], tagged=1)
    clean_up()


def check_past_4_gib(rounds):
    """All but the first and last of its 8 MiB planes were lost. Zeros take no room on disk."""
    first, last = (random.Random(seed).randbytes(8 << 20) for seed in [1, 2])
    with open("run", "wb") as file:
        writer = start_run(file, side=2048, positions=1, rounds=rounds)
        writer.plane(first)
        writer.record("LOST", rounds - 2, rounds - 2)
        writer.plane(last)

    assert extract()[-1] == f"file:   p0.tif, {rounds} rounds"
    zeros = bytes(8 << 20)
    holes = [(f"p0 t{round_} α z0 (lost)", zeros) for round_ in range(1, rounds - 1)]
    check_file("p0.tif", [("p0 t0 α z0", first), *holes, (f"p0 t{rounds - 1} α z0", last)], tagged=1)
    clean_up()


scale = int(sys.argv[1]) if len(sys.argv) > 1 else 1
check_many_pages(100_000 * scale)
check_many_files(1000 * scale)
check_past_4_gib(514 * scale)
