"""Makes sites, and runs the built program on them."""
import math
import os
import random
import resource
import subprocess

from plan_check import PrintedPlan


def villages(count, scale):
    rng = random.Random(count)
    centers = [(rng.uniform(-7000, 7000), rng.uniform(-7000, 7000)) for _ in range(15)]
    customers = {}
    for index in range(count):
        east, north = rng.choice(centers)
        customers[f"c{index}"] = (int(rng.gauss(east, 700)) * scale, int(rng.gauss(north, 700)) * scale)
    return customers


def at(distance, angle):
    return round(distance * math.sin(angle)), round(distance * math.cos(angle))


def rings(count, distances=(400, 750, 950)):
    """Evenly spread customers, who take turns at each distance. Every cut of the ring is about as good."""
    return {f"c{i}": at(distances[i % len(distances)], 2 * math.pi * i / count) for i in range(count)}


def scattered(rng, count):
    return {f"c{i}": at(990 * rng.random() ** 0.5, 6.2832 * rng.random()) for i in range(count)}


def crowded_site(rng):
    """A small grid puts many customers on edges and in one direction, and a few are near an axis."""
    size = rng.choice([4, 12, 300])
    antennas = {
        f"a{i}": (
            rng.choice([0.1, 10, 22.5, 45, 90, 135, 200, 359.9]),
            rng.choice([size // 2, size, 2 * size, 50_000]),
            rng.choice([1, 3, 10, 1000]),
        )
        for i in range(rng.choice([1, 2, 3, 4, 6, 9, 11]))
    }
    starts = [(45 * rng.randrange(8) + rng.choice([0, 0, 0.01, 10, 359.99])) % 360 for _ in range(rng.randrange(4))]
    forbidden = [(round(start, 2), round((start + rng.choice([0, 20, 45])) % 360, 2)) for start in starts]
    positions = [(rng.randint(-size, size), rng.randint(-size, size)) for _ in range(rng.choice([1, 10, 40]))]
    for _ in range(rng.randrange(3)):
        positions.append(rng.sample([rng.randint(-3, 3), rng.choice([-10_000, 10_000])], 2))
    return antennas, forbidden, {f"c{i}": position for i, position in enumerate(positions)}


def run(antennas, forbidden, customers, mast=(0, 0), whole=False, **options):
    lines = [f"mast {mast[0]} {mast[1]}"]
    for name, (w, r, c, *aimed) in antennas.items():
        lines.append(f"antenna {name} width {w} range {r} capacity {c}" + (f" aimed {aimed[0]}" if aimed else ""))
    lines += [f"forbid {start} {end}" for start, end in forbidden]
    lines += [f"customer {name} {mast[0] + east} {mast[1] + north}" for name, (east, north) in customers.items()]
    command = [os.environ["PROGRAM"]] + [f"--{name}={value}" for name, value in options.items() if value is not None]
    if whole:
        command.append("--whole")
    return subprocess.run(command, input="\n".join(lines), stdout=subprocess.PIPE, encoding="utf-8", check=True).stdout


def checked_plan(*site, **options):
    plan = PrintedPlan(*site, run(*site, **options), **options)
    plan.check()
    return plan


def seconds_used():
    return resource.getrusage(resource.RUSAGE_CHILDREN).ru_utime


def plan_within(seconds, *site, **options):
    before = seconds_used()
    plan = checked_plan(*site, **options)
    took = seconds_used() - before
    assert took < seconds, f"{took:.1f} s for {site[0]}, {options}"
    return plan


def large_mast(rng, count):
    """Most have tiers of equal sectors. The rest have antennas that all differ, and may not be mounted."""
    size = rng.randint(40, 120)
    antennas, is_tiered, is_mounted = {}, rng.randrange(3), rng.randrange(5)
    for i in range(count):
        if i % 4 == 0 or not is_tiered:
            kind = (rng.choice([20, 30, 45, 65, 90]), rng.randint(600, 1100), rng.randint(size // count, 2 * size // count))
            first = rng.randrange(360)
        antennas[f"a{i}"] = (*kind, (first + 90 * i) % 360) if is_mounted else kind
    forbidden = [(start, start + 3) for start in rng.sample(range(350), rng.choice([0, 0, 1]))]
    return antennas, forbidden, scattered(rng, size)


def counts(*site, **options):
    plan = checked_plan(*site, **options)
    return len(plan.servers), len(plan.turned)
