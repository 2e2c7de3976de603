#!/usr/bin/env python3
"""Judges 10,000 parts of 50 readings with the built program, and checks all that it prints.

The new limits come from the program's own inspection table. Lengths are in units of 1e-8 mm.
"""
import csv
import io
import os
import random
import subprocess
import time
from collections import Counter
from decimal import Decimal

PARTS = 10_000
MOST_SECONDS = 20  # This leaves room for a much slower machine.
MM = 10**8
VERDICTS = ["pass", "usable", "reject", "incomplete"]

rng = random.Random(1)


def run(*options):
    began = time.monotonic()
    done = subprocess.run([os.environ["PROGRAM"], *options, "drawing.txt"], capture_output=True)
    seconds = time.monotonic() - began
    print(f"{' '.join(options)}: {seconds:.2f} s")
    assert seconds < MOST_SECONDS and done.stderr == b"", done.stderr
    return done.returncode, done.stdout.decode()


def show(length):
    digits = f"{abs(length) % MM:08}".rstrip("0").ljust(3, "0")
    return f"{'-' if length < 0 else ''}{abs(length) // MM}.{digits}"


def as_csv(rows):
    text = io.StringIO()
    csv.writer(text).writerows(rows)
    return text.getvalue()


def write_drawing():
    """Two axes share their features' names. Each has its own reference edge, and its own unit."""
    lines, dimensions = ["hold ±0.002"], []
    for axis, edge, unit, thousandth in [("X", 0, "mm", 100_000), ("Y", 12, "inch", 2_540_000)]:
        lines += [f"units {unit}", f"axis {axis} from f{edge}"]
        pairs = [(at - 1, at) for at in range(1, 26)]
        pairs += [sorted(rng.sample(range(26), 2)) for _ in range(5)]
        for start, end in rng.sample(pairs, len(pairs)):
            size, above, below = end - start, rng.randrange(10, 99), rng.randrange(10, 99)
            lines.append(f"f{start} to f{end} {size} +0.0{above} -0.0{below}")
            low, high = (1000 * size - below) * thousandth, (1000 * size + above) * thousandth
            dimensions.append((len(lines), axis, f"f{start}", f"f{end}", low, high))

    with open("drawing.txt", "w", encoding="utf-8") as file:
        file.write("\n".join(lines))
    return dimensions


def measure(limits):
    """Most readings are within their limits, and many are exactly on one."""
    positions = {}
    for place, (low, high) in limits.items():
        if rng.random() < 0.97:
            positions[place] = rng.choice([low, high, rng.randint(low, high)])
        else:
            positions[place] = rng.choice([None, low - 1, high + 1, 2 * high - low])
    return positions


def excess(length, low, high, whose):
    if length < low:
        return f"{show(length)}, {show(low - length)} below {whose} {show(low)}"
    if length > high:
        return f"{show(length)}, {show(length - high)} above {whose} {show(high)}"


def judge(positions, dimensions, limits):
    known = {("X", "f0"): 0, ("Y", "f12"): 0, **positions}
    broken, reasons = [], []
    for line, axis, start, end, low, high in dimensions:
        if known[axis, start] is not None and known[axis, end] is not None:
            if words := excess(known[axis, end] - known[axis, start], low, high, "the drawing's"):
                broken.append(str(line))
                reasons.append(f"line {line}: {start} to {end} is {words}")
    for (axis, feature), (low, high) in limits.items():
        if known[axis, feature] is None:
            reasons.append(f"{feature} on {axis} has no reading")
        elif words := excess(known[axis, feature], low, high, "its limit of"):
            reasons.append(f"{feature} on {axis} is {words}")

    if broken:
        return "reject", broken, reasons
    if None in positions.values():
        return "incomplete", broken, reasons
    return "usable" if reasons else "pass", broken, reasons


dimensions = write_drawing()
limits = {}
for row in csv.DictReader(run("--csv")[1].splitlines()):
    ends = [int(Decimal(row[column]) * MM) for column in ("low_mm", "high_mm")]
    limits[row["axis"], row["feature"]] = ends
assert len(limits) == 50

parts = {f'lot "{at % 7}", nº {at}': measure(limits) for at in range(PARTS)}
rows = [
    (name, axis, feature, "" if position is None else show(position))
    for name, positions in parts.items()
    for (axis, feature), position in positions.items()
    if position is not None or rng.random() < 0.5
]
rng.shuffle(rows)
with open("readings.csv", "w", encoding="utf-8", newline="") as file:
    file.write(as_csv([("part", "axis", "feature", "measured_mm")] + rows))

lines, table, counts = [], [("part", "verdict", "broken_lines")], Counter()
for name in dict.fromkeys(row[0] for row in rows):
    verdict, broken, reasons = judge(parts[name], dimensions, limits)
    lines += [f"{name}: {verdict}"] + [f"  {reason}" for reason in reasons]
    table.append((name, verdict, " ".join(broken)))
    counts[verdict] += 1
assert all(counts[verdict] > 500 for verdict in VERDICTS), counts
lines += ["", f"{PARTS} parts: " + ", ".join(f"{counts[one]} {one}" for one in VERDICTS), ""]

assert run("--parts", "readings.csv") == (4, "\n".join(lines))
assert run("--parts", "readings.csv", "--csv") == (4, as_csv(table))
