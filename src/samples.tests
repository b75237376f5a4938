// Makes the sites and the limits that tests draw from a seed. Some tests name seeds that catch a
// particular slip, so a change to what a seed gives would weaken them.
import random
import ./compass { Arc }
import ./geometry { Position }
import ./plans { Limits }
import ./sites { Antenna, Customer, Site }

// A grid this small gives many ties, and many customers who are exactly on an edge.
pub fn random_site(seed: u32, antennas: Int, customers: Int) -> Site {
  var rng = random.new(seed), site = Site { antennas: [], forbidden: [], customers: [] }
  for index in 0..antennas {
    site.antennas.push(Antenna {
      name: "a{index}",
      width: [10, 30_00, 45_00, 90_00, 90_00, 135_00, 200_00, 359_90][rng.below(8)],
      range: [3, 5, 9][rng.below(3)],
      capacity: [1, 2, 3, 1000][rng.below(4)],
    })

    if index > 0 and rng.below(4) == 0 {
      site.antennas[index] = Antenna { ..site.antennas[0], name: "a{index}" }
    }
  }

  for _ in 0..[0, 0, 1, 2][rng.below(4)] {
    start = (45_00 * rng.below(8) + [0, 1, 10_00, 359_99][rng.below(4)]) % 360_00
    site.forbidden.push(Arc { start, span: [0, 20_00, 45_00][rng.below(3)] })
  }

  for index in 0..customers {
    position = Position { east: rng.below(9) - 4, north: rng.below(9) - 4 }
    site.customers.push(Customer { name: "c{index}", position })
  }

  site
}

// These capacities often give equal shares, and the customers may be spread out or in villages.
pub fn busy_site(seed: u32, antennas: Int, customers: Int) -> Site {
  var rng = random.new(seed), site = random_site(seed, antennas, 0)
  unit = 1 + customers / antennas / [1, 2, 4][rng.below(3)]
  for edit antenna in site.antennas {
    antenna.range = [30, 45, 99, 99][rng.below(4)]
    antenna.capacity = unit * [1, 2, 2, 2][rng.below(4)]
  }

  villages = List.filled_by(1 + rng.below(8), _ => (rng.below(61) - 30, rng.below(61) - 30))
  spread = [3, 15, 50][rng.below(3)]
  for index in 0..customers {
    (east, north) = villages[rng.below(villages.size)]
    position = Position {
      east: east + rng.below(2 * spread + 1) - spread,
      north: north + rng.below(2 * spread + 1) - spread,
    }

    site.customers.push(Customer { name: "c{index}", position })
  }

  site
}

// With mixed ranges, no gaps and nothing forbidden, no cut of the ring is plainly the best, so the
// search among them branches deeply.
pub fn even_site(seed: u32, antennas: Int, customers: Int) -> Site {
  var rng = random.new(seed), site = Site { antennas: [], forbidden: [], customers: [] }
  fair_width = min(360_0 / antennas, 170_0)
  for index in 0..antennas {
    site.antennas.push(Antenna {
      name: "a{index}",
      width: 10 * rng.between(fair_width / 2, 2 * fair_width),
      range: rng.between(500, 1500),
      capacity: 1 + rng.between(customers / 2, 2 * customers) / antennas,
    })
  }

  for index in 0..customers {
    position = Position { east: rng.between(-1000, 1000), north: rng.between(-1000, 1000) }
    site.customers.push(Customer { name: "c{index}", position })
  }

  site
}

// Each hamlet has an antenna that just suits it, so everyone can be served, but in few orders.
pub fn hamlet_site(seed: u32, antennas: Int) -> Site {
  var rng = random.new(seed), site = Site { antennas: [], forbidden: [], customers: [] }
  for index in 0..antennas {
    distance = rng.between(1000, 9000)
    size = rng.between(1, 8)
    site.antennas.push(Antenna {
      name: "a{index}",
      width: 5_00,
      range: distance + 2,
      capacity: size,
    })

    for _ in 0..size {
      angle = F64(360_00 * index / antennas + rng.below(4_00)).to_radians() / 100.0
      position = Position {
        east: (F64(distance) * angle.sin()).to_int(-9000, 9000) else panic("it's within distance"),
        north: (F64(distance) * angle.cos()).to_int(-9000, 9000) else panic("it's within distance"),
      }

      site.customers.push(Customer { name: "c{site.customers.size}", position })
    }
  }

  rng.shuffle(edit site.antennas)
  site
}

// Mounts most of a site's antennas: anywhere, evenly, in a few directions, or with edges on the
// grid's.
pub fn mounted(take site: Site, seed: u32) -> Site {
  var rng = random.new(seed ^ 0x5555)
  (style, count) = (rng.below(4), site.antennas.size)
  for index, edit antenna in site.antennas {
    if rng.below(6) == 0 { continue }
    antenna.aimed = match style {
      0 => rng.below(360_00)
      1 => 360_00 * index / count
      2 => 120_00 * rng.below(3)
      else => (45_00 * rng.below(8) + antenna.width / 2 + rng.between(-1, 1)) % 360_00
    }
  }

  site
}

// Gives a site only this many kinds of antenna, by copying its first ones over the others.
pub fn with_kinds(take site: Site, kinds: Int) -> Site {
  for index in kinds..site.antennas.size {
    site.antennas[index] = Antenna { ..site.antennas[index % kinds], name: "a{index}" }
  }

  site
}

// Narrow beams of small capacity make the order matter most, and so do random bearings.
pub fn tight_site(seed: u32, antennas: Int) -> Site {
  var rng = random.new(seed), site = even_site(seed, antennas, 20)
  for edit antenna in site.antennas {
    antenna.width = [20_00, 30_00, 45_00, 60_00][rng.below(4)]
    antenna.capacity = rng.between(1, 3)
    antenna.aimed = 10_00 * rng.below(36)
  }

  site
}

// In this and the site makers after it, the seed also chooses among the styles above.
pub fn unmounted_site(seed: u32, antennas: Int) -> Site {
  site = if seed % 3 == 0 { busy_site(seed, antennas, 30) } else { even_site(seed, antennas, 40) }
  if seed % 4 == 0 { with_kinds(site, 3) } else { site }
}

pub fn mounted_site(seed: u32, antennas: Int, customers: Int) -> Site {
  site = match seed % 3 {
    0 => busy_site(seed, antennas, customers)
    1 => even_site(seed, antennas, customers)
    else => with_kinds(even_site(seed, antennas, customers), 2)
  }

  mounted(site, seed)
}

pub fn mounted_site_or_hamlets(seed: u32, antennas: Int) -> Site {
  if seed % 5 == 0 {
    mounted(hamlet_site(seed, antennas), seed)
  } else {
    mounted_site(seed, antennas, 16)
  }
}

// Three in four of these have mounted antennas.
pub fn often_mounted_site(seed: u32, antennas: Int) -> Site {
  site = if seed % 3 == 0 { busy_site(seed, antennas, 60) } else { even_site(seed, antennas, 60) }
  if seed % 4 == 0 { site } else { mounted(site, seed) }
}

// These have 60 to 100 customers, who are usually evenly spread.
pub fn many_cuts_site(seed: u32, antennas: Int) -> Site {
  customers = 60 + Int(seed % 41)
  if seed % 4 == 3 {
    busy_site(seed, antennas, customers)
  } else {
    even_site(seed, antennas, customers)
  }
}

// Some of these rooms are exactly half a width, or all that an antenna can have beside an arc.
pub fn random_limits(seed: u32) -> Limits {
  var rng = random.new(~seed)
  Limits {
    max_turns: if rng.below(2) == 0 { none } else { rng.below(4) },
    min_room: [0, 0, 0, 1, 5, 2_00, 10_00, 15_00, 22_50, 45_00][rng.below(10)],
  }
}
