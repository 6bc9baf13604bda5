#!/usr/bin/env python3
"""Packs random envelopes, and judges the files with a reader that shares no code with the program.

It uses Python's own 16-bit floats and exact fractions, and compares the two polygons by slicing
them at many weights, with no winding numbers.
"""
import math
import os
import random
import struct
import subprocess
import zlib
from fractions import Fraction


def floats(data, at, count):
    return [Fraction(x) * 2**24 / 1000 for x in struct.unpack_from(f"<{count}e", data, at)]


def sections(data):
    magic, version, length, count, name_size = struct.unpack_from("<4s4H", data)
    assert (magic, version, length) == (b"PENV", 1, len(data))
    assert data[-4:] == struct.pack("<I", zlib.crc32(data[:-4]))
    at = 12 + name_size
    for _ in range(count):
        _, name_size, row_size, row_count = struct.unpack_from("<4H", data, at)
        at += 8 + name_size
        rows = [data[at + 4 + i * row_size :][:row_size] for i in range(row_count)]
        yield floats(data, at, 2), rows
        at += 4 + row_size * row_count
    assert at == len(data) - 4


def spans(polygon, weight):
    """The ranges of arms that are inside, at a weight that no vertex has."""
    edges = zip(polygon, polygon[1:] + polygon[:1])
    arms = sorted(
        a0 + (a1 - a0) * (weight - w0) / (w1 - w0)
        for (w0, a0), (w1, a1) in edges
        if min(w0, w1) < weight < max(w0, w1)
    )
    return list(zip(arms[::2], arms[1::2]))


def area(polygon):
    edges = zip(polygon, polygon[1:] + polygon[:1])
    return abs(sum(w0 * a1 - w1 * a0 for (w0, a0), (w1, a1) in edges))


def random_star(rng):
    """A polygon with notches, for anything from a drone to a freighter, listed in either order."""
    weight, arm, count = 10 ** rng.uniform(1, 6), 10 ** rng.uniform(2, 4.6), rng.randint(4, 16)
    points = []
    for i in range(count):
        angle, radius = 2 * math.pi * (i + rng.uniform(0, 0.8)) / count, rng.uniform(0.3, 1)
        points.append((
            f"{weight * (1 + 0.4 * radius * math.sin(angle)):.3f}",
            f"{arm * (1 + 0.05 * radius * math.cos(angle)):.3f}",
        ))
    return points[:: rng.choice([1, -1])]


rng = random.Random(1)
for _ in range(150):
    vertices = random_star(rng)
    arms = [f"{rng.uniform(-5000, 60000):.3f}" for _ in range(10)]
    with open("source", "w") as source:
        source.write("aircraft X\nenvelope e\n")
        source.writelines(f"vertex {weight} {arm}\n" for weight, arm in vertices)
        source.write("table t tolerance 10\n")
        source.writelines(f"position {i} {arm}\n" for i, arm in enumerate(arms))
    command = [os.environ["PROGRAM"], "pack", "source", "-o", "packed"]
    subprocess.run(command, check=True, stdout=subprocess.DEVNULL)
    with open("packed", "rb") as file:
        (origin, rows), ((origin_arm, tolerance), positions) = sections(file.read())

    original = [(Fraction(weight), Fraction(arm)) for weight, arm in vertices]
    packed = [tuple(a + b for a, b in zip(origin, floats(row, 0, 2))) for row in rows]
    assert area(packed) > area(original) * Fraction(99, 100), vertices

    # Between two vertices' weights every limit is straight, so it's enough to look near each end.
    weights = sorted({weight for weight, _ in original + packed})
    for low, high in zip(weights, weights[1:]):
        margin = (high - low) / 10**12
        for weight in (low + margin, high - margin):
            allowed = spans(original, weight)
            for forward, aft in spans(packed, weight):
                assert any(a <= forward and aft <= b for a, b in allowed), (vertices, weight)

    assert tolerance <= 10
    for arm, row in zip(arms, positions, strict=True):
        assert abs(origin_arm + floats(row, len(row) - 2, 1)[0] - Fraction(arm)) <= tolerance
