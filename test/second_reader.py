#!/usr/bin/env python3
"""Packs random envelopes, and judges the files and verdicts, sharing no code with the program.

It uses Python's own 16-bit floats and exact fractions, and finds a polygon's inside by slicing it
at a weight, with no winding numbers.
"""
import bisect
import math
import os
import random
import struct
import subprocess
import zlib
from collections import Counter
from fractions import Fraction
from pathlib import Path

STEP = Fraction(1, 1000)  # A gram, or a micrometer.


def floats(data, at, count):
    return [Fraction(x) * 2**24 / 1000 for x in struct.unpack_from(f"<{count}e", data, at)]


POSITIVE_FLOATS = floats(struct.pack("<31744H", *range(0x7C00)), 0, 0x7C00)
ALL_FLOATS = [-x for x in reversed(POSITIVE_FLOATS[1:])] + POSITIVE_FLOATS


def round_down(value):
    return ALL_FLOATS[bisect.bisect_right(ALL_FLOATS, value) - 1]


def round_up(value):
    return ALL_FLOATS[bisect.bisect_left(ALL_FLOATS, value)]


def round_toward_zero(value):
    return round_up(value) if value < 0 else round_down(value)


def thousandths(value):
    return Fraction(round(value * 1000), 1000)


def text(*values):
    return " ".join(f"{float(value):.3f}" for value in values)


def sections(data):
    magic, version, length, count, name_size = struct.unpack_from("<4s4H", data)
    assert (magic, version, length) == (b"PENV", 1, len(data))
    assert data[-4:] == struct.pack("<I", zlib.crc32(data[:-4]))
    at = 12 + name_size
    for _ in range(count):
        _, name_size, row_size, row_count = struct.unpack_from("<4H", data, at)
        at += 8 + name_size
        rows = [data[at + 4 + i * row_size :][:row_size] for i in range(row_count)]
        yield floats(data, at, 2), rows
        at += 4 + row_size * row_count
    assert at == len(data) - 4


def spans(polygon, weight, from_below=False):
    """The ranges of arms that are inside just above a weight, or just below it."""
    edges = zip(polygon, polygon[1:] + polygon[:1])
    arms = sorted(
        a0 + (a1 - a0) * (weight - w0) / (w1 - w0)
        for (w0, a0), (w1, a1) in edges
        if min(w0, w1) <= weight <= max(w0, w1) and weight != (min if from_below else max)(w0, w1)
    )
    return list(zip(arms[::2], arms[1::2]))


def spans_at(polygon, weight):
    """A load on a limit is inside, so it's enough to be in any of these."""
    return sorted(spans(polygon, weight) + spans(polygon, weight, from_below=True))


def holds(polygon, weight, forward, aft):
    """Whether the spans leave no gap between two arms."""
    for a, b in spans_at(polygon, weight):
        if a <= forward <= b:
            if aft <= b:
                return True
            forward = b
    return False


def area(polygon):
    """Twice the area, which is negative if the polygon is clockwise."""
    edges = zip(polygon, polygon[1:] + polygon[:1])
    return sum(a0 * w1 - a1 * w0 for (w0, a0), (w1, a1) in edges)


def random_star(rng):
    """A polygon with notches, within 1 of zero."""
    count, points = rng.randint(4, 16), []
    for i in range(count):
        angle, radius = 2 * math.pi * (i + rng.uniform(0, 0.8)) / count, rng.uniform(0.3, 1)
        points.append((radius * math.sin(angle), radius * math.cos(angle)))
    return points


def random_steps(rng):
    """A level top and bottom, between limits that are upright, step in or out, or slope."""
    levels = sorted(rng.sample(range(-5, 6), rng.randint(2, 6)))

    def limit(arms):
        points = [(levels[0], rng.choice(arms))]
        for level in levels[1:]:
            is_upright = rng.random() < 0.7
            points.append((level, points[-1][1] if is_upright else rng.choice(arms)))
            if level != levels[-1] and rng.random() < 0.6:
                points.append((level, rng.choice(arms)))
        return points

    points = limit(range(1, 6)) + limit(range(-5, 0))[::-1]
    if rng.random() < 0.5:  # Turned on its side, it has notches in its top and bottom.
        points = [(across, up) for up, across in points]
    return [(up / 5, across / 5) for up, across in points]


def random_envelope(rng, shape):
    """For anything from a drone to a freighter, listed from any vertex in either order."""
    weight, arm = 10 ** rng.uniform(1, 6), 10 ** rng.uniform(2, 4.6)
    middle = arm * rng.choice([1, 1, 0, -1])  # The datum may be ahead, inside or behind.
    points = [
        (thousandths(weight * (1 + 0.4 * up)), thousandths(middle + 0.05 * arm * across))
        for up, across in shape(rng)
    ]
    start = rng.randrange(len(points))
    return (points[start:] + points[:start])[:: rng.choice([1, -1])]


def random_origin(rng, polygon):
    """The datum at no weight, a vertex, or a point that's well outside."""
    (weight, arm), (_, other_arm) = rng.sample(polygon, 2)
    return rng.choice([(0, 0), (weight, arm), (2 * weight, 3 * arm - 2 * other_arm)])


def run(*arguments):
    return subprocess.run([os.environ["PROGRAM"], *arguments], capture_output=True, text=True)


def pack(listed, origin, arms, table_origin):
    with open("source", "w") as source:
        source.write("aircraft X\nenvelope e")
        source.write(f" origin {text(*origin)}\n" if origin else "\n")
        source.writelines(f"vertex {text(*vertex)}\n" for vertex in listed)
        source.write("table t tolerance 10")
        source.write("\n" if table_origin is None else f" origin {text(table_origin)}\n")
        source.writelines(f"position {i} {text(arm)}\n" for i, arm in enumerate(arms))
        source.write("end\n")
    done = run("pack", "source", "-o", "packed")
    assert done.returncode == 0, done.stderr
    with open("packed", "rb") as file:
        return sections(file.read()), done.stderr


def expect_inside(original, packed):
    # Between two vertices' weights every limit is straight, so it's enough to look near each end.
    weights = sorted({weight for weight, _ in original + packed})
    for low, high in zip(weights, weights[1:]):
        margin = (high - low) / 10**12
        for weight in (low + margin, high - margin):
            allowed = spans(original, weight)
            for forward, aft in spans(packed, weight):
                assert any(a <= forward and aft <= b for a, b in allowed), weight


def expect_no_waste(original, packed, origin):
    """Where a level limit meets an upright one, each moves just as far as the next float."""
    for i, (weight, arm) in enumerate(original):
        before, after = original[i - 1], original[(i + 1) % len(original)]
        up, across = after[0] - before[0], after[1] - before[1]
        if up and across and (weight, arm) in [(before[0], after[1]), (after[0], before[1])]:
            assert packed[i] == (
                origin[0] + (round_up if across > 0 else round_down)(weight - origin[0]),
                origin[1] + (round_down if up > 0 else round_up)(arm - origin[1]),
            ), i


def beside(before, after):
    return [text(before), text(after), "+" * (after > before) + text(after - before)]


def expect_warnings(original, packed, printed):
    limits = [(max(values) - min(values)) / 100 for values in zip(*original)]
    due = []
    for before, after in zip(original, packed):
        is_far = tuple(abs(b - a) > limit for a, b, limit in zip(before, after, limits))
        moves_seen[is_far] += 1
        if any(is_far):
            (weight, _, up), (arm, _, across) = map(beside, before, after)
            due.append(
                f"warning: envelope e: the vertex at {weight} kg, {arm} mm moved far,"
                f" by {up} kg and {across} mm"
            )
    *warnings, summary = printed.splitlines()
    assert warnings == due and summary.startswith("X: 1 envelope"), printed


def expect_comparison(original, packed, arms, packed_arms):
    done = run("compare", "packed", "source")
    assert done.returncode == 0, done
    envelope, table = (
        [line.split() for line in part.splitlines()[2:]] for part in done.stdout.split("\n\n")
    )
    assert envelope == [beside(a[0], b[0]) + beside(a[1], b[1]) for a, b in zip(original, packed)]
    assert table == [[str(i), *beside(*pair)] for i, pair in enumerate(zip(arms, packed_arms))]


def expect_round_trip():
    Path("unpacked").write_text(run("unpack", "packed").stdout)
    assert run("pack", "unpacked", "-o", "again").returncode == 0
    assert Path("again").read_bytes() == Path("packed").read_bytes()


def random_target(rng, polygon):
    """A weight and a moment, on a corner or an edge, or as near to one as a plan can get."""
    i = rng.randrange(len(polygon))
    along = rng.choice([0, Fraction(rng.randrange(100), 100)])
    weight, arm = (a + (b - a) * along for a, b in zip(polygon[i - 1], polygon[i]))
    weight = thousandths(weight) + STEP * rng.choice([-1, 0, 0, 1])
    moment = round(weight * arm / STEP**2) + rng.choice([-1, 0, 0, 1])
    return weight, moment * STEP**2


def random_loads(rng, polygon, arms, tolerance):
    """Each is a weight, and either an arm or a position's number."""
    weight, moment = random_target(rng, polygon)
    loads = []
    for position in rng.sample(range(len(arms)), rng.choice([0, 0, 1, 3])):
        load = thousandths(weight * Fraction(rng.uniform(0, 0.1)))
        loads.append((load, position))
        weight -= load
        moment -= load * (arms[position] + tolerance * rng.choice([-1, 0, 1]))

    # The last gram makes up what the arm's rounding leaves.
    arm = thousandths(moment / weight)
    return loads + [(weight - STEP, arm), (STEP, (moment - (weight - STEP) * arm) / STEP)]


def random_stop(rng, polygon, arms, tolerance):
    """The same, with unloads, which are negative. Some match loads, and some match nothing."""
    weight, moment = random_target(rng, polygon)
    loads = []
    for at in rng.choices([0, 1, 2, arms[0]], k=rng.randint(1, 4)):
        load = thousandths(weight * Fraction(rng.uniform(0, 0.05)))
        loads += [(load * share, at) for share in rng.choice([[-1], [1, -1], [2, -1], [1, 1, -2]])]
    rng.shuffle(loads)
    weight -= sum(load for load, _ in loads)
    moment -= sum(load * (arms[at] if isinstance(at, int) else at) for load, at in loads)
    moment += tolerance * at_positions(loads) * rng.choice([-1, 0, 1])
    arm = thousandths(moment / weight)
    return [(weight - STEP, arm), *loads, (STEP, (moment - (weight - STEP) * arm) / STEP)]


def at_positions(loads):
    """The weight that the tolerance counts on."""
    positions = {at for _, at in loads if isinstance(at, int)}
    return sum(
        abs(sum(load for load, at in loads if isinstance(at, int) and at == position))
        for position in positions
    )


def weigh(loads, arms):
    weight = sum(load for load, _ in loads)
    moment = sum(load * (arms[at] if isinstance(at, int) else at) for load, at in loads)
    return weight, moment / weight


def expect_verdicts(loads, original, arms, packed, packed_arms, tolerance):
    stages = [loads[:-1], loads]
    lines = [
        f"{'unload' if load < 0 else 'load'} {text(abs(load))} "
        + (f"in t {at}" if isinstance(at, int) else f"at {text(at)}")
        for load, at in loads
    ]
    with open("plan", "w") as plan:
        plan.write("\n".join(["aircraft X", *lines[:-1], "check e", lines[-1], "check e", "end"]))
    done = run("check", "packed", "plan", "source")
    rows = [line.split() for line in done.stdout.splitlines()[-2:]]
    assert done.returncode == any(row[4] == "REJECTED" for row in rows), (lines, done)

    for stage, row in zip(stages, rows, strict=True):
        weight, arm = weigh(stage, arms)
        _, middle = weigh(stage, packed_arms)
        slack = tolerance * at_positions(stage) / weight
        forward, aft = middle - slack, middle + slack
        is_inside = holds(original, weight, arm, arm)
        is_accepted = holds(packed, weight, forward, aft)

        # NOTES.md lets a range be rejected if it touches two different limits.
        limits = {x for span in spans_at(packed, weight) for x in span if forward <= x <= aft}
        if len(limits) > 1 and row[4] == "REJECTED":
            is_accepted = False

        assert forward <= arm <= aft and (is_inside or not is_accepted), lines
        assert row == [
            "e",
            *text(weight, forward // STEP * STEP, -(-aft // STEP) * STEP).split(),
            "accepted" if is_accepted else "REJECTED",
            text(thousandths(arm)),
            "accepted" if is_inside else "REJECTED",
        ], (lines, row)
        verdicts_seen[is_accepted, is_inside] += 1


def judge(rng, shape, has_origins, random_plan):
    listed = random_envelope(rng, shape)
    arms = [thousandths(rng.uniform(-5000, 60000)) for _ in range(10)]
    stated = random_origin(rng, listed) if has_origins else None
    stated_arm = thousandths(rng.uniform(27000, 28000)) if has_origins else None
    parts, printed = pack(listed, stated, arms, stated_arm)
    (origin, rows), ((origin_arm, tolerance), positions) = parts

    original = listed if area(listed) > 0 else listed[:1] + listed[:0:-1]
    packed = [tuple(a + b for a, b in zip(origin, floats(row, 0, 2))) for row in rows]
    expect_inside(original, packed)
    expect_no_waste(original, packed, origin)
    expect_warnings(original, packed, printed)
    if has_origins:
        assert origin + [origin_arm] == [round_toward_zero(x) for x in (*stated, stated_arm)]
    else:
        assert area(packed) > area(original) * Fraction(99, 100)

    packed_arms = [origin_arm + floats(row, len(row) - 2, 1)[0] for row in positions]
    assert tolerance == round_down(10)
    for arm, packed_arm in zip(arms, packed_arms, strict=True):
        offset = arm - origin_arm
        nearest = min(offset - round_down(offset), round_up(offset) - offset)
        assert abs(packed_arm - arm) == nearest <= tolerance

    expect_comparison(original, packed, arms, packed_arms)
    expect_round_trip()
    for polygon in [original, packed] * 4:
        loads = random_plan(rng, polygon, packed_arms, tolerance)
        expect_verdicts(loads, original, arms, packed, packed_arms, tolerance)


def fuel_moment(levels, held, shift=0):
    """With each level's arm moved by `shift`."""
    points = [(0, 0)] + [(weight, weight * (arm + shift)) for weight, arm in levels]
    for (w0, m0), (w1, m1) in zip(points, points[1:]):
        if w0 <= held <= w1:
            return m0 + (m1 - m0) * (held - w0) / (w1 - w0)


def pack_tanks(polygon, tanks):
    """Returns the packed polygon, each tank's packed levels, and their tolerance."""
    lines = ["aircraft X", "envelope e", *(f"vertex {text(*vertex)}" for vertex in polygon)]
    for name, levels in enumerate(tanks):
        lines += [f"tank {name} tolerance 3", *(f"level {text(*level)}" for level in levels)]
    Path("source").write_text("\n".join(lines + ["end"]))
    assert run("pack", "source", "-o", "packed").returncode == 0

    (origin, vertices), *parts = sections(Path("packed").read_bytes())
    packed_tanks = []
    for levels, ((origin_arm, tolerance), rows) in zip(tanks, parts, strict=True):
        assert tolerance == round_down(3)
        packed_tanks.append([])
        for (weight, arm), row in zip(levels, rows, strict=True):
            packed_arm = origin_arm + floats(row, 6, 1)[0]
            assert int.from_bytes(row[:6], "little") * STEP == weight
            assert abs(packed_arm - arm) <= tolerance
            packed_tanks[-1].append((weight, packed_arm))
    packed = [tuple(a + b for a, b in zip(origin, floats(row, 0, 2))) for row in vertices]
    return packed, packed_tanks, tolerance


def judge_burn(rng, shape):
    """A short burn from one of two tanks, which passes a level just where it's at a limit."""
    original = random_envelope(rng, shape)
    lightest, arm = min(original)
    tanks = [
        [
            (grams * STEP, thousandths(arm + rng.randint(-10**6, 10**6) * STEP))
            for grams in sorted(rng.sample(range(20, int(lightest / STEP / 3), 20), 3))
        ]
        for _ in range(2)
    ]
    packed, packed_tanks, tolerance = pack_tanks(original, tanks)
    expect_round_trip()

    def moment_at(held, tanks, shift=0):
        return fuel_moment(tanks[0], held, shift) + fuel_moment(tanks[1], other, shift)

    for polygon, levels, shift in [(original, tanks, 0), (packed, packed_tanks, tolerance)] * 2:
        middle = rng.choice(tanks[0][:2])[0] + STEP * rng.randint(-3, 3)
        other = thousandths(tanks[1][-1][0] * Fraction(rng.random()))
        weight, moment = random_target(rng, polygon)
        moment -= moment_at(middle, levels, shift * rng.choice([-1, 1]))
        dry, dry_moment = weight - middle - other, round(moment / STEP**2) * STEP**2
        dry_arm = thousandths(dry_moment / dry)
        grams = [middle + STEP * n for n in range(rng.choice([0, 9]), -rng.choice([1, 9]), -1)]
        Path("plan").write_text(
            f"aircraft X\nload {text(dry - STEP)} at {text(dry_arm)}\n"
            f"load 0.001 at {text((dry_moment - (dry - STEP) * dry_arm) / STEP)}\n"
            f"fuel {text(grams[0])} in 0\nfuel {text(other)} in 1\n"
            f"burn {text(grams[0] - grams[-1])} from 0 within e\nend"
        )

        def center(held, tanks, shift=0, widening=0):
            return (dry_moment + moment_at(held, tanks, shift) + widening) / (dry + other + held)

        is_inside = all(holds(original, dry + other + x, *[center(x, tanks)] * 2) for x in grams)

        def row_for(widening):
            for held in grams:
                forward = center(held, packed_tanks, -tolerance, -widening)
                aft = center(held, packed_tanks, tolerance, widening)
                is_accepted = holds(packed, dry + other + held, forward, aft)
                if not is_accepted:
                    break
            return [
                *text(dry + other + held, forward // STEP * STEP, -(-aft // STEP) * STEP).split(),
                "accepted" if is_accepted else "REJECTED",
                text(thousandths(center(held, tanks))),
                "accepted" if is_inside else "REJECTED",
            ]

        # Each cell is what it would be with no rounding, or with all that two tanks are allowed.
        done = run("check", "packed", "plan", "source")
        row = done.stdout.splitlines()[-1].split()[2:]
        allowed = [row_for(0), row_for(Fraction(2, 100000))]
        assert all(cell in rest for cell, *rest in zip(row, *allowed, strict=True)), (row, allowed)
        assert done.returncode == (row[3] == "REJECTED") and (is_inside or done.returncode)
        burns_seen[row[3], row[5], row[0] == text(dry + other + grams[0])] += 1


rng = random.Random(1)
verdicts_seen, moves_seen, burns_seen = Counter(), Counter(), Counter()
for shape, has_origins, count in [
    (random_star, False, 150),
    (random_steps, False, 75),
    (random_steps, True, 75),
]:
    for _ in range(count):
        try:
            judge(rng, shape, has_origins, random_loads)
        except AssertionError:
            print(open("source").read())
            raise

# Loads were inside both envelopes, outside both, and in the sliver between them.
assert len(verdicts_seen) == 3 and min(verdicts_seen.values()) >= 300, verdicts_seen

# Vertices moved far in weight, in arm, in both and in neither.
assert len(moves_seen) == 4, moves_seen

for shape in [random_star, random_steps] * 100:
    try:
        judge_burn(rng, shape)
    except AssertionError:
        print(open("source").read(), open("plan").read(), sep="\n")
        raise

# Burns were accepted, and were rejected at their first gram and at a later one, both with the
# original's agreement and without it.
assert len(burns_seen) == 6, burns_seen

verdicts_seen.clear()
for shape in [random_star, random_steps] * 50:
    try:
        judge(rng, shape, False, random_stop)
    except AssertionError:
        print(open("source").read())
        raise

# After unloads too, loads were inside both envelopes, outside both, and between them.
assert len(verdicts_seen) == 3 and min(verdicts_seen.values()) >= 100, verdicts_seen
