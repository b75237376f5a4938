#!/usr/bin/env python3
"""Runs the built program on sites of every size, and checks all that it prints."""
import collections
import random
import re

from plan_check import PrintedPlan
from runs import checked_plan, counts, run, shown_on_failure, sorted_loads
from sites import Antenna, Site, crowded_site, customers_in_villages, maybe_mounted


def reasons_in(plan):
    return [re.sub(r"\ba\d+", "ANTENNA", reason) for _, reason in plan.reasons]


def carried_out(site, plan):
    """Returns the site with its antennas mounted as the plan says."""
    aimed = {name: site.antennas[name]._replace(aimed=beam.aim / 100) for name, beam in plan.beams.items()}
    return site._replace(antennas=site.antennas | aimed)


# Small sites give every reason, and groups across due north. Neither a second run nor moving the
# whole site on the map changes a plan.
reasons, groups_across_north = collections.Counter(), 0
for seed in range(600):
    site = crowded_site(random.Random(seed))
    with shown_on_failure(site):
        output = run(site)
        assert output == run(site) == run(site, mast=(-70, 1234))
        plan = PrintedPlan(site, output)
        plan.check()

    reasons.update(reasons_in(plan))
    for beam in plan.beams.values():
        groups_across_north += plan.customers[beam.members[0]].angle > plan.customers[beam.members[-1]].angle + 1
assert len(reasons) == 9 and min(reasons.values()) >= 5, reasons
assert groups_across_north >= 50, groups_across_north

# Four wide beams can cover everyone, in four equal groups.
wide = {f"a{i}": Antenna(180, 20_000, 30_000) for i in range(4)}
assert sorted_loads(checked_plan(Site(wide, [], customers_in_villages(100_000, 1)))) == [25_000] * 4

# Eight antennas that all differ, at ordinary distances and at nearly the largest.
for scale in (1, 7 * 10**14):
    mixed = {f"a{i}": Antenna(30 + 7.5 * i, (10_000 - 600 * i) * scale, 150 + 30 * i) for i in range(8)}
    assert len(checked_plan(Site(mixed, [(355, 3), (140.25, 140.25)], customers_in_villages(2000, scale))).beams) == 8

# The same small sites, on a mast that's already up, and with options. Some antennas are copies of the first.
seen = collections.Counter()
for seed in range(600):
    rng = random.Random(seed)
    bare = crowded_site(rng)
    antennas = {name: maybe_mounted(rng, bare.antennas[rng.choice([name, name, "a0"])]) for name in bare.antennas}
    site = bare._replace(antennas=antennas)
    turns, room = rng.choice([None, None, 0, 1, 2]), rng.choice([0, 0, 0.05, 5, 22.5])
    with shown_on_failure(site, turns=turns, room=room):
        plan = checked_plan(site, turns=turns, room=room)
        if plan.turned:
            assert len(plan.servers) > len(checked_plan(site, turns=0, room=room).servers)
        if turns is None and len(antennas) <= 8:
            assert counts(checked_plan(carried_out(site, plan), room=room)) == (len(plan.servers), 0)

    seen.update(reasons_in(plan))
    seen.update(plan.why_off(antenna) for name, antenna in plan.antennas.items() if name not in plan.beams)
    seen.update("turned" if name in plan.turned else "not turned" for name in plan.beams)
assert len(seen) == 14 and min(seen.values()) >= 5, seen

# A large site whose mast is already up.
mounted = {f"a{i}": Antenna(100, 20_000, 30_000, aimed=90 * i) for i in range(4)}
assert len(checked_plan(Site(mounted, [], customers_in_villages(30_000, 1)), turns=2).servers) == 30_000
