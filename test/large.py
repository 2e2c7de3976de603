#!/usr/bin/env python3
"""Runs large drawings through the built program, and checks the printed limits with exact fractions.

An argument sets the number of features on each axis.
"""
import csv
import math
import os
import random
import subprocess
import sys
import time
from fractions import Fraction

COUNT = int(sys.argv[1]) if len(sys.argv) > 1 else 1000
MOST_SECONDS = 10 * max(1, COUNT / 1000) ** 2  # This leaves room for a much slower machine.
MICROMETER = Fraction(1, 1000)
INCH = Fraction("25.4")
HOLD = 2 * Fraction("0.0002") * INCH

rng = random.Random(1)
chain = [(at - 1, at) for at in range(1, COUNT)]
tree = [(rng.randrange(at), at) for at in range(1, COUNT)]
SHAPES = {
    "chain": chain,
    "ring": chain + [(0, COUNT - 1)],
    "tree": tree,
    "fan": chain + [(0, at) for at in range(2, COUNT)],
    "web": tree + [sorted(rng.sample(range(COUNT), 2)) for _ in range(COUNT)],
}


def inches(count):
    """Formats a count of hundred-thousandths of an inch."""
    return f"{count // 100000}.{count % 100000:05}"


def run(lines, *options):
    command = [os.environ["PROGRAM"], *options]
    return subprocess.run(command, input="\n".join(lines), capture_output=True, encoding="utf-8")


def either_way(start, end):
    return rng.randrange(50, 2000), rng.randrange(50, 2000)


def oversize_steps(start, end):
    """Each step may only be long, and the other dimensions are too loose to matter."""
    return (rng.randrange(250, 8000), 0) if end - start == 1 else (8000 * COUNT, 8000 * COUNT)


def with_tolerance(size, above, below):
    """Returns each of a dimension's lines, as its text and its low and high limits."""
    low, high = (size - Fraction(below, 100000)) * INCH, (size + Fraction(above, 100000)) * INCH
    return [(f"{size} +{inches(above)} -{inches(below)}", low, high)]


def min_and_max(size, above, below):
    [(_, low, high)] = with_tolerance(size, above, below)
    return [
        (f"{inches(100000 * size - below)} min", low, math.inf),
        (f"{inches(100000 * size + above)} max", -math.inf, high),
    ]


def check(shape, pairs, deviations, write=with_tolerance):
    lines, dimensions = ["units inch", "hold ±.0002", "axis X from f0"], []
    for start, end in rng.sample(pairs, len(pairs)):
        for text, low, high in write(end - start, *deviations(start, end)):
            lines.append(f"f{start} to f{end} {text}")
            dimensions.append((f"f{start}", f"f{end}", low, high))

    began = time.monotonic()
    table = run(lines, "--csv")
    seconds = time.monotonic() - began
    print(f"{shape}: {seconds:.2f} s")
    assert seconds < MOST_SECONDS, shape
    assert (table.returncode, table.stderr) == (0, ""), table.stderr

    limits = {}
    for row in csv.DictReader(table.stdout.splitlines()):
        low, high = Fraction(row["low_mm"]), Fraction(row["high_mm"])
        assert low % MICROMETER == 0 and high % MICROMETER == 0 and high - low >= HOLD, row
        if write is min_and_max:
            assert row["nominal_mm"] == "", row
        else:
            assert Fraction(row["nominal_mm"]) == int(row["feature"][1:]) * INCH, row
        limits[row["feature"]] = (low, high)
    assert len(limits) == COUNT - 1

    could_widen = {(name, side) for name in limits for side in ("low", "high")}
    limits["f0"] = (0, 0)
    for start, end, low, high in dimensions:
        spare_below = limits[end][0] - limits[start][1] - low
        spare_above = high - (limits[end][1] - limits[start][0])
        assert spare_below >= 0 and spare_above >= 0, (start, end)
        if spare_below < MICROMETER:
            could_widen -= {(end, "low"), (start, "high")}
        if spare_above < MICROMETER:
            could_widen -= {(end, "high"), (start, "low")}
    assert not could_widen, could_widen

    report = run(lines)
    assert report.returncode == 0
    rows = report.stdout.split("\n\n")[1].splitlines()[1:]
    csv_rows = csv.reader(table.stdout.splitlines()[1:])
    expected = [[row[2], row[3] or "none", *row[4:]] for row in csv_rows]
    assert [row.split()[:4] for row in rows] == expected

    refused = run(lines + [f"f0 to f{COUNT - 1} 1 ±.01"])
    assert (refused.returncode, refused.stdout) == (1, "") and "conflict" in refused.stderr


def check_widest_band():
    """The last feature may be anywhere along a chain of the largest sizes."""
    lines = ["units inch", "hold ±.001", "axis X from f0"]
    lines += [f"f{start} to f{end} 92000000000 ±0.1" for start, end in chain]
    lines += [f"f{COUNT - 1} to z 0 max", "f0 to z 0 min"]
    table = run(lines, "--csv")
    assert (table.returncode, table.stderr) == (0, ""), table.stderr
    assert table.stdout.splitlines()[-1] == f"X,f0,z,,0.000,{len(chain) * 92000000000 * INCH}.000"
    assert run(lines).returncode == 0


for shape, pairs in SHAPES.items():
    check(shape, pairs, either_way)
check("fan of oversize steps", SHAPES["fan"], oversize_steps)
check("ring of mins and maxes", SHAPES["ring"], either_way, min_and_max)
check_widest_band()
