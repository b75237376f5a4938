#!/usr/bin/env python3
"""Holds the built program to the times that README.md promises, and to a second on two easier sites."""
import random

from runs import counts, plan_within, sorted_loads, sorted_rooms
from sites import Antenna, Site, customers_in_circle, customers_in_square, customers_in_villages, customers_on_rings

# Six antennas and 600 customers in villages take under a second, and the antennas' order changes nothing. On
# the second site, one small antenna has to be full, which mustn't slow the choice among the others.
sectors = {f"a{i}": Antenna(60 + 15 * i, 20_000, 250) for i in range(6)}
with_link = Site(sectors | {"a0": Antenna(10, 90_000, 1)}, [], customers_in_villages(599, 1) | {"far": (50_000, 0)})
for site in Site(sectors, [], customers_in_villages(600, 1)), with_link:
    plan = plan_within(1, site)
    reordered = plan_within(1, site._replace(antennas=dict(reversed(site.antennas.items()))))
    assert (sorted_loads(plan), sorted_rooms(plan)) == (sorted_loads(reordered), sorted_rooms(reordered))

# Six mounted antennas with overlapping beams of different ranges, over 600 scattered customers.
for seed in range(12):
    rng = random.Random(seed)
    capacity = 100 + 400 * (seed % 2)
    antennas = {f"a{i}": Antenna(rng.choice([90, 120]), rng.randint(700, 1100), capacity, aimed=60 * i) for i in range(6)}
    plan_within(2, Site(antennas, [], customers_in_square(rng, 600)), turns=[None, 2, 3][seed % 3], room=seed // 6)

# Six mounted sectors over three rings.
mounts = [(500, 29.43), (800, 60), (500, 120), (1500, 218.35), (800, 240), (1000, 300)]
sectors = {f"a{i}": Antenna(120, reach, 600, aimed) for i, (reach, aimed) in enumerate(mounts)}
plan = plan_within(2, Site(sectors, [], customers_on_rings(600)), turns=3, room=2)
assert counts(plan) == (530, 2)
assert sorted_loads(plan) == [1, 71, 72, 193, 193]
assert sorted_rooms(plan) == [242, 242, 1861, 1861, 5164]

# Any six antennas and 600 customers, with wide beams of mixed ranges over evenly spread customers.
for seed in range(32):
    rng = random.Random(seed)
    if seed % 4:
        reaches = rng.sample([500, 500, 800, 800, 1000, 1000], 6)
        antennas = {f"a{i}": Antenna(120, reaches[i], 600, aimed=rng.choice([60 * i, rng.randrange(360)])) for i in range(6)}
    else:
        antennas = {f"a{i}": Antenna(rng.choice([120, 180]), rng.randint(600, 1100), rng.randint(60, 200)) for i in range(6)}
    plan_within(2, Site(antennas, [], customers_on_rings(600)), turns=rng.choice([None, 2, 3, 4]), room=rng.choice([0, 2]))

# Three tiers of four mounted sectors, with 2,000 scattered customers.
tiers = [(1000, 45), (500, 0), (750, 15)]
sectors = {f"a{aimed}": Antenna(90, reach, 500, aimed) for reach, first in tiers for aimed in range(first, 360, 90)}
served, turned = counts(plan_within(30, Site(sectors, [], customers_in_circle(random.Random(1), 2000))))
assert served == 2000 and turned <= 4
