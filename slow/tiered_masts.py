#!/usr/bin/env python3
"""Times masts with three tiers of mounted sectors. Run it as PROGRAM=tmp/main slow/tiered_masts.py."""
import pathlib
import random
import sys

sys.path.insert(0, str(pathlib.Path(__file__).parent.parent / "test"))
from runs import plan_within, rings, scattered

for seed in range(24):
    rng = random.Random(seed)
    sectors, size = rng.choice([3, 4, 4]), rng.choice([1000, 2000, 2000])
    antennas = {}
    for reach in 1000, 500, 750:
        kind, first = (rng.choice([65, 90, 90, 120]), reach, size // rng.choice([4, 4, 6, 10])), rng.randrange(90)
        antennas |= {f"a{reach}_{i}": (*kind, first + 360 // sectors * i) for i in range(sectors)}
    customers, seconds = (scattered(rng, size), 30) if seed % 4 else (rings(size), 90)
    plan_within(seconds, antennas, [], customers, turns=rng.choice([None, None, None, 2]), room=rng.choice([0, 0, 2]))
