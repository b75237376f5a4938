#!/usr/bin/env python3
"""Checks all that the built program prints with --whole, and compares it with the plan without."""
import collections
import random

from runs import checked_plan, crowded_site, villages


def roundings_for(*site, **options):
    try:
        return checked_plan(*site, **options, whole=True).check_rounding(checked_plan(*site, **options))
    except Exception:
        print(f"{site}, {options}"[:5000])
        raise


def scattered_site(rng, antenna_count):
    """Among this many customers, an aim often has little room, and rounding changes who's in a beam."""
    kinds = [(rng.choice([5, 20.5, 45, 70]), rng.choice([700, 1500]), rng.choice([4, 10, 99])) for _ in range(3)]
    antennas = {f"a{i}": rng.choice(kinds) for i in range(antenna_count)}
    forbidden = [(start, start + 3) for start in rng.sample(range(350), rng.randrange(4))]
    return antennas, forbidden, {f"c{i}": (rng.randint(-1000, 1000), rng.randint(-1000, 1000)) for i in range(80)}


roundings = collections.Counter()
for seed in range(400):
    rng = random.Random(seed)
    antennas, *rest = crowded_site(rng) if seed % 2 else scattered_site(rng, rng.choice([2, 4, 6]) if seed % 50 else 9)
    for name in antennas:
        if seed % 3 and rng.randrange(5):
            antennas[name] += (rng.choice([45 * rng.randrange(9), rng.randrange(36_000) / 100]),)
    roundings.update(roundings_for(antennas, *rest, turns=rng.choice([None, None, 0, 2]), room=rng.choice([0, 0, 0.3, 5])))
assert min(roundings[outcome] for outcome in ("kept", "rounded", "not rounded")) >= 50, roundings

# A large mast.
assert roundings_for({f"a{i}": (180, 20_000, 30_000) for i in range(4)}, [], villages(100_000, 1)) == ["rounded"] * 4
