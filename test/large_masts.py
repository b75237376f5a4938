#!/usr/bin/env python3
"""Compares the built program's plans for one mast of more than eight antennas, as its site is rotated."""
import random

from runs import checked_plan, counts
from sites import Site, many_antennas_site


def rotated_by_90(site):
    return Site(
        {
            name: antenna if antenna.aimed is None else antenna._replace(aimed=(antenna.aimed + 90) % 360)
            for name, antenna in site.antennas.items()
        },
        [((start + 90) % 360, (end + 90) % 360) for start, end in site.forbidden],
        {name: (north, -east) for name, (east, north) in site.customers.items()},
    )


# Rotating the whole site by 90° changes neither the number served nor the number turned.
for seed in range(40):
    rng = random.Random(seed)
    site = many_antennas_site(rng, [9, 12, 13, 16][seed % 4])
    options = dict(turns=rng.choice([None, None, 0, 3]), room=rng.choice([0, 2]), whole=rng.choice([False, True]))
    rotated = site
    for _ in range(rng.randint(1, 3)):
        rotated = rotated_by_90(rotated)
    before, after = counts(checked_plan(site, **options)), counts(checked_plan(rotated, **options))
    assert before == after, f"seed {seed}: served and turned {before}, and then {after}"
