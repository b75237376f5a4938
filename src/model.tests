// A slow model for small sites, which tries every assignment and every aim. It uses trigonometry,
// and none of the program's functions.
import random
import ./compass { Arc }
import ./geometry { Position }
import ./plans { Limits }
import ./sites { Antenna, Customer, Site }

// What one antenna does in a plan. An antenna with no load has no room.
pub data Duty { load: Int, room: Int, is_turned: Bool = false }

// What plans are compared by. It doesn't say which antenna has which share or room.
pub data Merit { served: Int, turns: Int, shares: List<F64>, rooms: List<Int> }

// The numbers in tests are small, so two shares are the same float just when they're equal.
pub fn merit_of(site: Site, duties: [Duty]) -> Merit {
  shares = List.filled_by(duties.size, i => F64(duties[i].load) / F64(site.antennas[i].capacity))
  Merit {
    served: duties.sum(duty => duty.load),
    turns: duties.count(duty => duty.is_turned),
    shares: shares.sorted_by(share => -share),
    rooms: duties.filter(duty => duty.load > 0).map(duty => duty.room).sorted(),
  }
}

pub fn Merit.beats(self, other: Merit) -> Bool {
  if @served != other.served { return @served > other.served }
  if @turns != other.turns { return @turns < other.turns }
  for i, share in @shares {
    if share != other.shares[i] { return share < other.shares[i] }
  }

  @rooms > other.rooms
}

// A grid this small gives many ties, and many customers who are exactly on an edge.
pub fn random_site(seed: u32, antennas: Int, customers: Int) -> Site {
  var rng = random.new(seed), site = Site { antennas: [], forbidden: [], customers: [] }
  for index in 0..antennas {
    site.antennas.push(Antenna {
      name: "a{index}",
      width: [10, 30_00, 45_00, 90_00, 90_00, 135_00, 200_00, 359_90][rng.below(8)],
      range: [3, 5, 9][rng.below(3)],
      capacity: [1, 2, 3, 1000][rng.below(4)],
    })

    if index > 0 and rng.below(4) == 0 {
      site.antennas[index] = Antenna { ..site.antennas[0], name: "a{index}" }
    }
  }

  for _ in 0..[0, 0, 1, 2][rng.below(4)] {
    start = (45_00 * rng.below(8) + [0, 1, 10_00, 359_99][rng.below(4)]) % 360_00
    site.forbidden.push(Arc { start, span: [0, 20_00, 45_00][rng.below(3)] })
  }

  for index in 0..customers {
    position = Position { east: rng.below(9) - 4, north: rng.below(9) - 4 }
    site.customers.push(Customer { name: "c{index}", position })
  }

  site
}

// These capacities often give equal shares, and the customers may be spread out or in villages.
pub fn busy_site(seed: u32, antennas: Int, customers: Int) -> Site {
  var rng = random.new(seed), site = random_site(seed, antennas, 0)
  unit = 1 + customers / antennas / [1, 2, 4][rng.below(3)]
  for edit antenna in site.antennas {
    antenna.range = [30, 45, 99, 99][rng.below(4)]
    antenna.capacity = unit * [1, 2, 2, 2][rng.below(4)]
  }

  villages = List.filled_by(1 + rng.below(8), _ => (rng.below(61) - 30, rng.below(61) - 30))
  spread = [3, 15, 50][rng.below(3)]
  for index in 0..customers {
    (east, north) = villages[rng.below(villages.size)]
    position = Position {
      east: east + rng.below(2 * spread + 1) - spread,
      north: north + rng.below(2 * spread + 1) - spread,
    }

    site.customers.push(Customer { name: "c{index}", position })
  }

  site
}

// With mixed ranges, no gaps and nothing forbidden, no cut of the ring is plainly the best, so the
// search among them branches deeply.
pub fn even_site(seed: u32, antennas: Int, customers: Int) -> Site {
  var rng = random.new(seed), site = Site { antennas: [], forbidden: [], customers: [] }
  fair_width = min(360_0 / antennas, 170_0)
  for index in 0..antennas {
    site.antennas.push(Antenna {
      name: "a{index}",
      width: 10 * rng.between(fair_width / 2, 2 * fair_width),
      range: rng.between(500, 1500),
      capacity: 1 + rng.between(customers / 2, 2 * customers) / antennas,
    })
  }

  for index in 0..customers {
    position = Position { east: rng.between(-1000, 1000), north: rng.between(-1000, 1000) }
    site.customers.push(Customer { name: "c{index}", position })
  }

  site
}

// Each hamlet has an antenna that just suits it, so everyone can be served, but in few orders.
pub fn hamlet_site(seed: u32, antennas: Int) -> Site {
  var rng = random.new(seed), site = Site { antennas: [], forbidden: [], customers: [] }
  for index in 0..antennas {
    distance = rng.between(1000, 9000)
    size = rng.between(1, 8)
    site.antennas.push(Antenna {
      name: "a{index}",
      width: 5_00,
      range: distance + 2,
      capacity: size,
    })

    for _ in 0..size {
      angle = F64(360_00 * index / antennas + rng.below(4_00)).to_radians() / 100.0
      position = Position {
        east: (F64(distance) * angle.sin()).to_int(-9000, 9000) else panic("it's within distance"),
        north: (F64(distance) * angle.cos()).to_int(-9000, 9000) else panic("it's within distance"),
      }

      site.customers.push(Customer { name: "c{site.customers.size}", position })
    }
  }

  rng.shuffle(edit site.antennas)
  site
}

// Some of these rooms are exactly half a width, or all that an antenna can have beside an arc.
pub fn random_limits(seed: u32) -> Limits {
  var rng = random.new(~seed)
  Limits {
    max_turns: if rng.below(2) == 0 { none } else { rng.below(4) },
    min_room: [0, 0, 0, 1, 5, 2_00, 10_00, 15_00, 22_50, 45_00][rng.below(10)],
  }
}

// Mounts most of a site's antennas: anywhere, evenly, in a few directions, or with edges on the
// grid's.
pub fn mounted(take site: Site, seed: u32) -> Site {
  var rng = random.new(seed ^ 0x5555)
  (style, count) = (rng.below(4), site.antennas.size)
  for index, edit antenna in site.antennas {
    if rng.below(6) == 0 { continue }
    antenna.aimed = match style {
      0 => rng.below(360_00)
      1 => 360_00 * index / count
      2 => 120_00 * rng.below(3)
      else => (45_00 * rng.below(8) + antenna.width / 2 + rng.between(-1, 1)) % 360_00
    }
  }

  site
}

// Gives a site only this many kinds of antenna, by copying its first ones over the others.
pub fn with_kinds(take site: Site, kinds: Int) -> Site {
  for index in kinds..site.antennas.size {
    site.antennas[index] = Antenna { ..site.antennas[index % kinds], name: "a{index}" }
  }

  site
}

// Returns hundredths of a degree from north, rounded so that equal directions are equal.
pub fn angle_of(position: Position) -> F64 {
  degrees = F64(position.east).atan2(F64(position.north)).to_degrees()
  (1e8 * if degrees < 0.0 { degrees + 360.0 } else { degrees }).round() / 1e6
}

pub fn squared(position: Position) -> Int { position.east.pow(2) + position.north.pow(2) }

// Returns the customers who have a direction, in clockwise order.
pub fn clockwise_order(site: Site) -> List<Int> {
  indexes = List.filled_by(site.customers.size, i => i)
  indexes.filter(i => squared(site.customers[i].position) > 0).sorted_by(i => {
    (angle_of(site.customers[i].position), squared(site.customers[i].position))
  })
}

// Returns the room for error of a beam that covers the angles from `from` to `to`, if any does.
pub fn room_for(site: Site, width: Int, from: F64, to: F64) -> Int? {
  lowest = to.ceil().to_int() else panic("angles are finite")
  highest = from.floor().to_int() else panic("angles are finite")
  var aims = 0
  for left in lowest - width..=highest {
    if is_clear(site, left, width) { aims += 1 }
  }

  if aims == 0 { none } else { (aims - 1) / 2 }
}

// Does the same for a mounted antenna that stays where it is, by trying each error in turn.
fn kept_room_for(site: Site, antenna: Antenna, from: F64, to: F64) -> Int? {
  var left = (try antenna.aimed) - antenna.width / 2 + 360_00
  while F64(left) > from { left -= 360_00 }
  var room: Int? = none
  for error in 0..360_00 {
    for edge in [left - error, left + error] {
      if F64(edge) > from or F64(edge + antenna.width) < to { return room }
      if not is_clear(site, edge, antenna.width) { return room }
    }

    room = error
  }

  room
}

fn is_clear(site: Site, left: Int, width: Int) -> Bool {
  for arc in site.forbidden {
    for turn in [-360_00, 0, 360_00, -720_00] {
      if left <= arc.start + turn + arc.span and arc.start + turn <= left + width { return false }
    }
  }

  true
}

// Returns the antennas' duties in every plan that has consecutive groups, and is within the limits.
pub fn every_plan(site: Site, limits: Limits) -> Set<List<Duty>> {
  positions = clockwise_order(site).map(i => site.customers[i].position)
  count = positions.size
  var rooms = Map<(Int, Int, Int), Int?>(), kept_rooms = Map<(Int, Int, Int), Int?>()
  for index, antenna in site.antennas {
    for first in 0..count {
      for last in first..first + count {
        to = angle_of(positions[last % count]) + if last >= count { 36_000.0 } else { 0.0 }
        rooms[(index, first, last)] = room_for(site, antenna.width, angle_of(positions[first]), to)
        kept_rooms[(index, first, last)] =
          kept_room_for(site, antenna, angle_of(positions[first]), to)
      }
    }
  }

  // Each customer has a digit, which is an antenna's index, or -1 for none.
  base = site.antennas.size + 1
  var plans = Set<List<Duty>>()
  for code in 0..base.pow(count) {
    servers = List.filled_by(count, i => code / base.pow(i) % base - 1)
    var ways: List<List<Duty>> = [[]]
    for index, antenna in site.antennas {
      var duties = List<Duty>()
      if duty_of(index, antenna, positions, servers, kept_rooms) is some(kept) { duties.push(kept) }
      if duty_of(index, antenna, positions, servers, rooms) is some(duty) and duty.load > 0 {
        duties.push(Duty { ..duty, is_turned: antenna.aimed is not none })
      }

      duties.retain(duty => duty.load == 0 or duty.room >= limits.min_room)
      ways = ways.flat_map(way => duties.map(duty => way + [duty]))
      if ways.is_empty() { break }
    }

    for way in ways {
      if way.count(duty => duty.is_turned) <= (limits.max_turns else way.size) { plans.add(way) }
    }
  }

  plans
}

fn duty_of(
  index: Int,
  antenna: Antenna,
  positions: [Position],
  servers: [Int],
  rooms: Map<(Int, Int, Int), Int?>,
) -> Duty? {
  load = servers.count(server => server == index)
  if load == 0 { return Duty { load, room: 0 } }
  if load > antenna.capacity { return none }
  for i, server in servers {
    if server == index and squared(positions[i]) > antenna.range.pow(2) { return none }
  }

  // The group has to be met whole from some first customer, before anyone of another group.
  var found = List<Int>()
  for first in 0..servers.size {
    var met = 0
    for last in first..first + servers.size {
      server = servers[last % servers.size]
      if server == index { met += 1 } else if server != -1 { break }
      if met == load and rooms[(index, first, last)] is some(room) { found.push(room) }
    }
  }

  Duty { load, room: try found.max() }
}

pub fn total_swing(today: [Int], planned: [Int]) -> Int {
  turns = List.filled_by(today.size, i => (today[i] - planned[i]).abs())
  turns.sum(turn => min(turn, 360_00 - turn))
}

// Tries every way to give each antenna one of the planned bearings.
pub fn least_swing(today: [Int], planned: [Int]) -> Int {
  totals = List.filled_by(planned.size, i => {
    total_swing(today[..1], [planned[i]]) + least_swing(today[1..], planned[..i] + planned[i + 1..])
  })

  totals.min() else 0
}
