#!/usr/bin/env python3
"""Checks all that the built program prints with --whole, and compares it with the plan without."""
import collections
import random

from runs import checked_plan, shown_on_failure
from sites import Antenna, Site, crowded_site, customers_in_villages, little_room_site, maybe_mounted


def roundings_for(site, **options):
    with shown_on_failure(site, **options):
        return checked_plan(site, **options, whole=True).check_rounding(checked_plan(site, **options))


roundings = collections.Counter()
for seed in range(400):
    rng = random.Random(seed)
    site = crowded_site(rng) if seed % 2 else little_room_site(rng, rng.choice([2, 4, 6]) if seed % 50 else 9)
    if seed % 3:
        site = site._replace(antennas={name: maybe_mounted(rng, antenna) for name, antenna in site.antennas.items()})
    roundings.update(roundings_for(site, turns=rng.choice([None, None, 0, 2]), room=rng.choice([0, 0, 0.3, 5])))
assert min(roundings[outcome] for outcome in ("kept", "rounded", "not rounded")) >= 50, roundings

# A large site.
wide = {f"a{i}": Antenna(180, 20_000, 30_000) for i in range(4)}
assert roundings_for(Site(wide, [], customers_in_villages(100_000, 1))) == ["rounded"] * 4
