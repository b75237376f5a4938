#!/usr/bin/env python3
"""Runs the built program on sites of every size, and checks all that it prints."""
import collections
import random
import re

from plan_check import PrintedPlan
from runs import checked_plan, crowded_site, run, seconds_used, villages


def check(*site):
    """Checks every rule on the printed plan, and returns the loads and the rooms."""
    plan = checked_plan(*site)
    return [len(beam.members) for beam in plan.beams.values()], [beam.room for beam in plan.beams.values()]


# Small sites give every reason, and groups across due north. Neither a second run nor moving the
# whole site on the map changes a plan.
reasons, groups_across_north = collections.Counter(), 0
for seed in range(600):
    site = crowded_site(random.Random(seed))
    output = run(*site)
    try:
        assert output == run(*site) == run(*site, mast=(-70, 1234))
        plan = PrintedPlan(*site, output)
        plan.check()
    except Exception:
        print(f"seed {seed}: {site}\n{output}")
        raise

    reasons.update(re.sub(r"\ba\d+", "ANTENNA", reason) for _, reason in plan.reasons)
    for beam in plan.beams.values():
        groups_across_north += plan.customers[beam.members[0]].angle > plan.customers[beam.members[-1]].angle + 1
assert len(reasons) == 9 and min(reasons.values()) >= 5, reasons
assert groups_across_north >= 50, groups_across_north

# Four wide beams can cover everyone, in four equal groups.
assert check({f"a{i}": (180, 20_000, 30_000) for i in range(4)}, [], villages(100_000, 1))[0] == [25_000] * 4

# Eight antennas that all differ, at ordinary distances and at nearly the largest.
for scale in (1, 7 * 10**14):
    mixed = {f"a{i}": (30 + 7.5 * i, (10_000 - 600 * i) * scale, 150 + 30 * i) for i in range(8)}
    assert len(check(mixed, [(355, 3), (140.25, 140.25)], villages(2000, scale))[0]) == 8

# Six antennas and 600 customers take under a second, and the antennas' order changes nothing. On the
# second site, one small antenna has to be full, which mustn't slow the choice among the others.
sectors = {f"a{i}": (60 + 15 * i, 20_000, 250) for i in range(6)}
with_link = {**sectors, "a0": (10, 90_000, 1)}
for antennas, customers in (sectors, villages(600, 1)), (with_link, {**villages(599, 1), "far": (50_000, 0)}):
    merits = []
    for order in list(antennas), reversed(antennas):
        before = seconds_used()
        loads, rooms = check({name: antennas[name] for name in order}, [], customers)
        assert seconds_used() - before < 1
        merits.append((sorted(loads), sorted(rooms)))
    assert merits[0] == merits[1], merits

# The same small sites, on a mast that's already up, and with options.
seen = collections.Counter()
for seed in range(600):
    rng = random.Random(seed)
    antennas, *rest = crowded_site(rng)
    for name in antennas:
        antennas[name] = antennas[rng.choice([name, name, "a0"])][:3]
        if rng.randrange(5):
            antennas[name] += (rng.choice([45 * rng.randrange(9), rng.randrange(36_000) / 100]),)
    turns, room = rng.choice([None, None, 0, 1, 2]), rng.choice([0, 0, 0.05, 5, 22.5])
    try:
        plan = checked_plan(antennas, *rest, turns=turns, room=room)
        if plan.turned:
            assert len(plan.servers) > len(checked_plan(antennas, *rest, turns=0, room=room).servers)
        if turns is None and len(antennas) <= 8:
            done = {**antennas, **{name: (*antennas[name][:3], beam.aim / 100) for name, beam in plan.beams.items()}}
            again = checked_plan(done, *rest, room=room)
            assert len(again.servers) == len(plan.servers) and not again.turned
    except Exception:
        print(f"seed {seed}: {antennas} {rest}, turns {turns}, room {room}")
        raise

    seen.update(re.sub(r"\ba\d+", "ANTENNA", reason) for _, reason in plan.reasons)
    seen.update(plan.why_off(antenna) for name, antenna in plan.antennas.items() if name not in plan.beams)
    seen.update("turned" if name in plan.turned else "not turned" for name in plan.beams)
assert len(seen) == 14 and min(seen.values()) >= 5, seen

# Six mounted antennas and 600 customers take under two seconds, even where that's hardest: with
# overlapping beams of different ranges, over evenly spread customers.
for seed in range(12):
    rng = random.Random(seed)
    antennas = {f"a{i}": (rng.choice([90, 120]), rng.randint(700, 1100), 100 + 400 * (seed % 2), 60 * i) for i in range(6)}
    customers = {f"c{i}": (rng.randint(-1000, 1000), rng.randint(-1000, 1000)) for i in range(600)}
    before = seconds_used()
    checked_plan(antennas, [], customers, turns=[None, 2, 3][seed % 3], room=seed // 6)
    assert seconds_used() - before < 2, seed

# A large mast that's already up.
assert len(checked_plan({f"a{i}": (100, 20_000, 30_000, 90 * i) for i in range(4)}, [], villages(30_000, 1), turns=2).servers) == 30_000
