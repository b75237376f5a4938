#!/usr/bin/env python3
"""Times masts with three tiers of mounted sectors. Run it as PROGRAM=tmp/main slow/tiered_masts.py."""
import pathlib
import random
import sys

sys.path.insert(0, str(pathlib.Path(__file__).parent.parent / "test"))
from runs import plan_within
from sites import Antenna, Site, customers_in_circle, customers_on_rings

for seed in range(24):
    rng = random.Random(seed)
    sectors, size = rng.choice([3, 4, 4]), rng.choice([1000, 2000, 2000])
    antennas = {}
    for reach in 1000, 500, 750:
        kind, first = Antenna(rng.choice([65, 90, 90, 120]), reach, size // rng.choice([4, 4, 6, 10])), rng.randrange(90)
        antennas |= {f"a{reach}_{i}": kind._replace(aimed=first + 360 // sectors * i) for i in range(sectors)}
    customers, seconds = (customers_in_circle(rng, size), 30) if seed % 4 else (customers_on_rings(size), 90)
    plan_within(seconds, Site(antennas, [], customers), turns=rng.choice([None, None, None, 2]), room=rng.choice([0, 0, 2]))
