// A slow model for small sites, which tries every assignment and every aim. It uses trigonometry,
// and none of the program's functions.
import ./geometry { Position }
import ./plans { Limits }
import ./sites { Antenna, Site }

// What one antenna does in a plan. An antenna with no load has no room.
pub data Duty { load: Int, room: Int, is_turned: Bool = false }

// What plans are compared by. It doesn't say which antenna has which share or room.
pub data Merit { served: Int, turns: Int, shares: List<F64>, rooms: List<Int> }

// The numbers in tests are small, so two shares are the same float just when they're equal.
pub fn merit_of(site: Site, duties: [Duty]) -> Merit {
  shares = List.filled_by(duties.size, i => F64(duties[i].load) / F64(site.antennas[i].capacity))
  Merit {
    served: duties.sum(duty => duty.load),
    turns: duties.count(duty => duty.is_turned),
    shares: shares.sorted_by(share => -share),
    rooms: duties.filter(duty => duty.load > 0).map(duty => duty.room).sorted(),
  }
}

pub fn Merit.beats(self, other: Merit) -> Bool {
  if @served != other.served { return @served > other.served }
  if @turns != other.turns { return @turns < other.turns }
  for i, share in @shares {
    if share != other.shares[i] { return share < other.shares[i] }
  }

  @rooms > other.rooms
}

// Returns hundredths of a degree from north, rounded so that equal directions are equal.
pub fn angle_of(position: Position) -> F64 {
  degrees = F64(position.east).atan2(F64(position.north)).to_degrees()
  (1e8 * if degrees < 0.0 { degrees + 360.0 } else { degrees }).round() / 1e6
}

pub fn squared(position: Position) -> Int { position.east.pow(2) + position.north.pow(2) }

// Returns the customers who have a direction, in clockwise order.
pub fn clockwise_order(site: Site) -> List<Int> {
  indexes = List.filled_by(site.customers.size, i => i)
  indexes.filter(i => squared(site.customers[i].position) > 0).sorted_by(i => {
    (angle_of(site.customers[i].position), squared(site.customers[i].position))
  })
}

// Returns the room for error of a beam that covers the angles from `from` to `to`, if any does.
pub fn room_for(site: Site, width: Int, from: F64, to: F64) -> Int? {
  lowest = to.ceil().to_int() else panic("angles are finite")
  highest = from.floor().to_int() else panic("angles are finite")
  var aims = 0
  for left in lowest - width..=highest {
    if is_clear(site, left, width) { aims += 1 }
  }

  if aims == 0 { none } else { (aims - 1) / 2 }
}

// Does the same for a mounted antenna that stays where it is, by trying each error in turn.
fn kept_room_for(site: Site, antenna: Antenna, from: F64, to: F64) -> Int? {
  var left = (try antenna.aimed) - antenna.width / 2 + 360_00
  while F64(left) > from { left -= 360_00 }
  var room: Int? = none
  for error in 0..360_00 {
    for edge in [left - error, left + error] {
      if F64(edge) > from or F64(edge + antenna.width) < to { return room }
      if not is_clear(site, edge, antenna.width) { return room }
    }

    room = error
  }

  room
}

fn is_clear(site: Site, left: Int, width: Int) -> Bool {
  for arc in site.forbidden {
    for turn in [-360_00, 0, 360_00, -720_00] {
      if left <= arc.start + turn + arc.span and arc.start + turn <= left + width { return false }
    }
  }

  true
}

// Returns the antennas' duties in every plan that has consecutive groups, and is within the limits.
pub fn every_plan(site: Site, limits: Limits) -> Set<List<Duty>> {
  positions = clockwise_order(site).map(i => site.customers[i].position)
  count = positions.size
  var rooms = Map<(Int, Int, Int), Int?>(), kept_rooms = Map<(Int, Int, Int), Int?>()
  for index, antenna in site.antennas {
    for first in 0..count {
      for last in first..first + count {
        to = angle_of(positions[last % count]) + if last >= count { 36_000.0 } else { 0.0 }
        rooms[(index, first, last)] = room_for(site, antenna.width, angle_of(positions[first]), to)
        kept_rooms[(index, first, last)] =
          kept_room_for(site, antenna, angle_of(positions[first]), to)
      }
    }
  }

  // Each customer has a digit, which is an antenna's index, or -1 for none.
  base = site.antennas.size + 1
  var plans = Set<List<Duty>>()
  for code in 0..base.pow(count) {
    servers = List.filled_by(count, i => code / base.pow(i) % base - 1)
    var ways: List<List<Duty>> = [[]]
    for index, antenna in site.antennas {
      var duties = List<Duty>()
      if duty_of(index, antenna, positions, servers, kept_rooms) is some(kept) { duties.push(kept) }
      if duty_of(index, antenna, positions, servers, rooms) is some(duty) and duty.load > 0 {
        duties.push(Duty { ..duty, is_turned: antenna.aimed is not none })
      }

      duties.retain(duty => duty.load == 0 or duty.room >= limits.min_room)
      ways = ways.flat_map(way => duties.map(duty => way + [duty]))
      if ways.is_empty() { break }
    }

    for way in ways {
      if way.count(duty => duty.is_turned) <= (limits.max_turns else way.size) { plans.add(way) }
    }
  }

  plans
}

fn duty_of(
  index: Int,
  antenna: Antenna,
  positions: [Position],
  servers: [Int],
  rooms: Map<(Int, Int, Int), Int?>,
) -> Duty? {
  load = servers.count(server => server == index)
  if load == 0 { return Duty { load, room: 0 } }
  if load > antenna.capacity { return none }
  for i, server in servers {
    if server == index and squared(positions[i]) > antenna.range.pow(2) { return none }
  }

  // The group has to be met whole from some first customer, before anyone of another group.
  var found = List<Int>()
  for first in 0..servers.size {
    var met = 0
    for last in first..first + servers.size {
      server = servers[last % servers.size]
      if server == index { met += 1 } else if server != -1 { break }
      if met == load and rooms[(index, first, last)] is some(room) { found.push(room) }
    }
  }

  Duty { load, room: try found.max() }
}

pub fn total_swing(today: [Int], planned: [Int]) -> Int {
  turns = List.filled_by(today.size, i => (today[i] - planned[i]).abs())
  turns.sum(turn => min(turn, 360_00 - turn))
}

// Tries every way to give each antenna one of the planned bearings.
pub fn least_swing(today: [Int], planned: [Int]) -> Int {
  totals = List.filled_by(planned.size, i => {
    total_swing(today[..1], [planned[i]]) + least_swing(today[1..], planned[..i] + planned[i + 1..])
  })

  totals.min() else 0
}
