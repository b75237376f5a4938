#!/usr/bin/env python3
"""Compares the built program's plans for one mast of more than eight antennas, after quarter turns."""
import random

from runs import counts, large_mast


def quarter_turned(antennas, forbidden, customers):
    return (
        {name: (*antenna[:3], *((aimed + 90) % 360 for aimed in antenna[3:])) for name, antenna in antennas.items()},
        [((start + 90) % 360, (end + 90) % 360) for start, end in forbidden],
        {name: (north, -east) for name, (east, north) in customers.items()},
    )


# A quarter turn of the whole site changes neither the number served nor the number turned.
for seed in range(40):
    rng = random.Random(seed)
    site = large_mast(rng, [9, 12, 13, 16][seed % 4])
    options = dict(turns=rng.choice([None, None, 0, 3]), room=rng.choice([0, 2]), whole=rng.choice([False, True]))
    turned = site
    for _ in range(rng.randint(1, 3)):
        turned = quarter_turned(*turned)
    before, after = counts(*site, **options), counts(*turned, **options)
    assert before == after, f"seed {seed}: served and turned {before}, and then {after}"
