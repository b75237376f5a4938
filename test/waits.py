#!/usr/bin/env python3
"""Holds the built program to the times that README.md promises, on the sites where that's hardest."""
import random

from runs import plan_within, rings, scattered

# Six mounted sectors over three rings.
mounts = [(500, 29.43), (800, 60), (500, 120), (1500, 218.35), (800, 240), (1000, 300)]
sectors = {f"a{i}": (120, reach, 600, aimed) for i, (reach, aimed) in enumerate(mounts)}
plan = plan_within(2, sectors, [], rings(600), turns=3, room=2)
assert (len(plan.servers), len(plan.turned)) == (530, 2)
assert sorted(len(beam.members) for beam in plan.beams.values()) == [1, 71, 72, 193, 193]
assert sorted(beam.room for beam in plan.beams.values()) == [242, 242, 1861, 1861, 5164]

# Any six antennas and 600 customers, with wide beams of mixed ranges over evenly spread customers.
for seed in range(32):
    rng = random.Random(seed)
    if seed % 4:
        reaches = rng.sample([500, 500, 800, 800, 1000, 1000], 6)
        antennas = {f"a{i}": (120, reaches[i], 600, rng.choice([60 * i, rng.randrange(360)])) for i in range(6)}
    else:
        antennas = {f"a{i}": (rng.choice([120, 180]), rng.randint(600, 1100), rng.randint(60, 200)) for i in range(6)}
    plan_within(2, antennas, [], rings(600), turns=rng.choice([None, 2, 3, 4]), room=rng.choice([0, 2]))

# Three tiers of four mounted sectors, with 2,000 scattered customers.
tiers = {f"a{b}": (90, reach, 500, b) for reach, first in [(1000, 45), (500, 0), (750, 15)] for b in range(first, 360, 90)}
plan = plan_within(30, tiers, [], scattered(random.Random(1), 2000))
assert len(plan.servers) == 2000 and len(plan.turned) <= 4
