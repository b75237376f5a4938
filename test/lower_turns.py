#!/usr/bin/env python3
"""Compares the built program's plans for one mast of nine to twelve antennas, under every --turns."""
import random

from runs import checked_plan, counts
from sites import many_antennas_site

# With up to twelve antennas, a lower --turns never serves more, or as many with fewer turns.
for seed in range(12):
    rng = random.Random(100 + seed)
    site = many_antennas_site(rng, 9 + seed % 4)
    options = dict(room=rng.choice([0, 2]), whole=rng.choice([False, True]))
    ladder = [counts(checked_plan(site, turns=turns, **options)) for turns in [*range(len(site.antennas)), None]]
    assert ladder == sorted(ladder, key=lambda each: (each[0], -each[1])), f"seed {seed}: {ladder}"
