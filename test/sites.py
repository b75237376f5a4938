"""Makes the sites that the scripts try. Angles are in degrees, as in a site file."""
import math
import random
from collections import namedtuple

# `aimed` is None unless the antenna is mounted.
Antenna = namedtuple("Antenna", "width range capacity aimed", defaults=[None])

# Antennas and positions are by name, and each forbidden arc is its two ends.
Site = namedtuple("Site", "antennas forbidden customers")


def at(distance, angle):
    return round(distance * math.sin(angle)), round(distance * math.cos(angle))


def customers_in_villages(count, scale):
    rng = random.Random(count)
    centers = [(rng.uniform(-7000, 7000), rng.uniform(-7000, 7000)) for _ in range(15)]
    customers = {}
    for index in range(count):
        east, north = rng.choice(centers)
        customers[f"c{index}"] = (int(rng.gauss(east, 700)) * scale, int(rng.gauss(north, 700)) * scale)
    return customers


def customers_on_rings(count, distances=(400, 750, 950)):
    """Evenly spread customers, who take turns at each distance. Every cut of the ring is about as good."""
    return {f"c{i}": at(distances[i % len(distances)], 2 * math.pi * i / count) for i in range(count)}


def customers_in_circle(rng, count):
    return {f"c{i}": at(990 * rng.random() ** 0.5, 6.2832 * rng.random()) for i in range(count)}


def customers_in_square(rng, count):
    return {f"c{i}": (rng.randint(-1000, 1000), rng.randint(-1000, 1000)) for i in range(count)}


def maybe_mounted(rng, antenna):
    """Mounts four antennas in five, either anywhere or at a multiple of 45°."""
    if not rng.randrange(5):
        return antenna
    return antenna._replace(aimed=rng.choice([45 * rng.randrange(9), rng.randrange(36_000) / 100]))


def crowded_site(rng):
    """A small grid puts many customers on edges and in one direction, and a few are near an axis."""
    size = rng.choice([4, 12, 300])
    antennas = {
        f"a{i}": Antenna(
            rng.choice([0.1, 10, 22.5, 45, 90, 135, 200, 359.9]),
            rng.choice([size // 2, size, 2 * size, 50_000]),
            rng.choice([1, 3, 10, 1000]),
        )
        for i in range(rng.choice([1, 2, 3, 4, 6, 9, 11]))
    }
    starts = [(45 * rng.randrange(8) + rng.choice([0, 0, 0.01, 10, 359.99])) % 360 for _ in range(rng.randrange(4))]
    forbidden = [(round(start, 2), round((start + rng.choice([0, 20, 45])) % 360, 2)) for start in starts]
    positions = [(rng.randint(-size, size), rng.randint(-size, size)) for _ in range(rng.choice([1, 10, 40]))]
    for _ in range(rng.randrange(3)):
        positions.append(rng.sample([rng.randint(-3, 3), rng.choice([-10_000, 10_000])], 2))
    return Site(antennas, forbidden, {f"c{i}": position for i, position in enumerate(positions)})


def little_room_site(rng, antenna_count):
    """Among this many customers, an aim often has little room, and rounding changes who's in a beam."""
    kinds = [Antenna(rng.choice([5, 20.5, 45, 70]), rng.choice([700, 1500]), rng.choice([4, 10, 99])) for _ in range(3)]
    antennas = {f"a{i}": rng.choice(kinds) for i in range(antenna_count)}
    forbidden = [(start, start + 3) for start in rng.sample(range(350), rng.randrange(4))]
    return Site(antennas, forbidden, customers_in_square(rng, 80))


def many_antennas_site(rng, count):
    """Most have tiers of equal sectors. The rest have antennas that all differ, and may not be mounted."""
    size = rng.randint(40, 120)
    antennas, is_tiered, is_mounted = {}, rng.randrange(3), rng.randrange(5)
    for i in range(count):
        if i % 4 == 0 or not is_tiered:
            kind = Antenna(rng.choice([20, 30, 45, 65, 90]), rng.randint(600, 1100), rng.randint(size // count, 2 * size // count))
            first = rng.randrange(360)
        antennas[f"a{i}"] = kind._replace(aimed=(first + 90 * i) % 360) if is_mounted else kind
    forbidden = [(start, start + 3) for start in rng.sample(range(350), rng.choice([0, 0, 1]))]
    return Site(antennas, forbidden, customers_in_circle(rng, size))
