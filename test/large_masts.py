#!/usr/bin/env python3
"""Compares the built program's plans for one mast of more than eight antennas, asked in different ways."""
import random

from runs import checked_plan, scattered


def large_mast(rng, count):
    """Most have tiers of equal sectors. The rest have antennas that all differ, and may not be mounted."""
    size = rng.randint(40, 120)
    antennas, is_tiered, is_mounted = {}, rng.randrange(3), rng.randrange(5)
    for i in range(count):
        if i % 4 == 0 or not is_tiered:
            kind = (rng.choice([20, 30, 45, 65, 90]), rng.randint(600, 1100), rng.randint(size // count, 2 * size // count))
            first = rng.randrange(360)
        antennas[f"a{i}"] = (*kind, (first + 90 * i) % 360) if is_mounted else kind
    forbidden = [(start, start + 3) for start in rng.sample(range(350), rng.choice([0, 0, 1]))]
    return antennas, forbidden, scattered(rng, size)


def counts(*site, **options):
    plan = checked_plan(*site, **options)
    return len(plan.servers), len(plan.turned)


def quarter_turned(antennas, forbidden, customers):
    return (
        {name: (*antenna[:3], *((aimed + 90) % 360 for aimed in antenna[3:])) for name, antenna in antennas.items()},
        [((start + 90) % 360, (end + 90) % 360) for start, end in forbidden],
        {name: (north, -east) for name, (east, north) in customers.items()},
    )


# A quarter turn of the whole site changes neither the number served nor the number turned.
for seed in range(40):
    rng = random.Random(seed)
    site = large_mast(rng, [9, 12, 13, 16][seed % 4])
    options = dict(turns=rng.choice([None, None, 0, 3]), room=rng.choice([0, 2]), whole=rng.choice([False, True]))
    turned = site
    for _ in range(rng.randint(1, 3)):
        turned = quarter_turned(*turned)
    before, after = counts(*site, **options), counts(*turned, **options)
    assert before == after, f"seed {seed}: served and turned {before}, and then {after}"

# With up to twelve antennas, a lower --turns never serves more, or as many with fewer turns.
for seed in range(12):
    rng = random.Random(100 + seed)
    site = large_mast(rng, 9 + seed % 4)
    options = dict(room=rng.choice([0, 2]), whole=rng.choice([False, True]))
    ladder = [counts(*site, turns=turns, **options) for turns in [*range(len(site[0])), None]]
    assert ladder == sorted(ladder, key=lambda each: (each[0], -each[1])), f"seed {seed}: {ladder}"
