#!/usr/bin/env python3
"""Runs the built program on large sites, and checks what it prints by trigonometry."""
import math
import os
import random
import re
import resource
import subprocess

BEAM = re.compile(r"(\S+): aim (\S+)° ± (\S+)°, beam \S+ to \S+, load (\d+) of (\d+)$")
SLACK = 1e-9  # degrees, for rounding in floats


def apart(a, b):
    return abs((a - b + 180) % 360 - 180)


def villages(count, scale):
    rng = random.Random(count)
    centers = [(rng.uniform(-7000, 7000), rng.uniform(-7000, 7000)) for _ in range(15)]
    customers = {}
    for index in range(count):
        east, north = rng.choice(centers)
        customers[f"c{index}"] = (int(rng.gauss(east, 700)) * scale, int(rng.gauss(north, 700)) * scale)
    return customers


def check(antennas, forbidden, customers):
    """Checks every rule on the printed plan, and returns the loads and the rooms."""
    lines = [f"antenna {name} width {w} range {r} capacity {c}" for name, (w, r, c) in antennas.items()]
    lines += [f"forbid {start} {end}" for start, end in forbidden]
    lines += [f"customer {name} {east} {north}" for name, (east, north) in customers.items()]
    output = subprocess.run(
        [os.environ["PROGRAM"]], input="\n".join(lines), stdout=subprocess.PIPE, encoding="utf-8", check=True
    ).stdout

    summary, *sections = output.strip().split("\n\n")
    named, loads, rooms = [], [], []
    for section in sections:
        heading, *members = section.split("\n")
        names = [member.split()[0].rstrip(":") for member in members]
        named += names
        if heading == "Left out:" or heading.endswith("switch off, no customers"):
            continue

        antenna, aim, room, load, printed_capacity = BEAM.match(heading).groups()
        aim, room = float(aim), float(room)
        width, reach, capacity = antennas[antenna]
        assert len(names) == int(load) <= capacity == int(printed_capacity), heading
        loads.append(len(names))
        rooms.append(room)
        for start, end in forbidden:
            half = (end - start) % 360 / 2
            assert apart(aim, start + half) > width / 2 + room + half + SLACK, heading
        for name in names:
            east, north = customers[name]
            assert east**2 + north**2 <= reach**2, name
            assert apart(aim, math.degrees(math.atan2(east, north))) <= width / 2 - room + SLACK, name

    assert sorted(named) == sorted(customers), "everyone is listed exactly once"
    assert summary == f"Serving {sum(loads)} of {len(customers)} customers.", summary
    return loads, rooms


def seconds_used():
    return resource.getrusage(resource.RUSAGE_CHILDREN).ru_utime


# Four wide beams can cover everyone, in four equal groups.
assert check({f"a{i}": (180, 20_000, 30_000) for i in range(4)}, [], villages(100_000, 1))[0] == [25_000] * 4

# Eight antennas that all differ, at ordinary distances and at nearly the largest.
for scale in (1, 7 * 10**14):
    mixed = {f"a{i}": (30 + 7.5 * i, (10_000 - 600 * i) * scale, 150 + 30 * i) for i in range(8)}
    assert len(check(mixed, [(355, 3), (140.25, 140.25)], villages(2000, scale))[0]) == 8

# Six antennas and 600 customers take under a second, and the antennas' order changes nothing. On the
# second site, one small antenna has to be full, which mustn't slow the choice among the others.
sectors = {f"a{i}": (60 + 15 * i, 20_000, 250) for i in range(6)}
with_link = {**sectors, "a0": (10, 90_000, 1)}
for antennas, customers in (sectors, villages(600, 1)), (with_link, {**villages(599, 1), "far": (50_000, 0)}):
    merits = []
    for order in list(antennas), reversed(antennas):
        before = seconds_used()
        loads, rooms = check({name: antennas[name] for name in order}, [], customers)
        assert seconds_used() - before < 1
        merits.append((sorted(loads), sorted(rooms)))
    assert merits[0] == merits[1], merits
