// What a plan is, the rules that make it safe, and the check that every plan has to pass.
import ./compass { Angle, Arc, Bearing, Tick, direction, full_turn }
import ./geometry { Position, edge }
import ./groups { is_consecutive, passes_group_check }
import ./sites { Antenna, Site, Width }

// Where an antenna's middle points, and how far that may be off in either direction.
pub data Aim { bearing: Tick, room: Angle }

pub data Plan {
  aims: List<Aim?>,        // One for each antenna, which is none if it's switched off.
  served_by: List<Size?>,  // One for each customer, so that nobody can have two antennas.
}

// What the options ask of a plan, beyond the rules.
pub data Limits { max_turns: Turns? = none, min_room: Angle = 0, rounds_aims: Bool = false }
pub type Turns = Int where it >= 0

pub fn Plan.load(self, antenna: Size) -> Size { @served_by.count(server => server == antenna) }

pub fn Plan.served(self) -> Size { @served_by.count(server => server is not none) }

// An antenna that's off or isn't mounted is never turned. Any other is kept at exactly its bearing,
// or else it's turned.
pub fn is_turned(antenna: Antenna, aim: Aim?) -> Bool {
  antenna.aimed is some(today) and aim is some(planned) and planned.bearing != today
}

pub fn Plan.turns(self, site: Site) -> Size {
  claim result == turn_count(site, self, site.antennas.size)

  var turns = 0
  for index, antenna in site.antennas {
    if is_turned(antenna, @aims[index]) { turns += 1 }
  }

  turns
}

pub fn beam(width: Width, middle: Int) -> Arc {
  // These are the edges that are printed, and they enclose just what the rules call the beam.
  claim every tick: Tick { result.has(tick) == is_in_beam(width, middle, tick) }

  Arc { start: direction(middle - width / 2), span: width }
}

pub fn first_edge(width: Width, aim: Aim) -> Position { edge(beam(width, aim.bearing).start) }

// The rules. Those about where a beam points hold for every aim within the room for error.
pub spec fn is_safe(site: Site, plan: Plan) -> Bool {
  plan.aims.size == site.antennas.size
    and plan.served_by.size == site.customers.size
    and every index, customer in site.customers {
      if plan.served_by[index] is some(server) {
        server < site.antennas.size
          and plan.aims[server] is some(aim)
          and always_serves(site.antennas[server], aim, customer.position)
      }
    }
    and every index, antenna in site.antennas {
      plan.served_by.count(server => server == index) <= antenna.capacity
        and if plan.aims[index] is some(aim) {
          every arc in site.forbidden { always_avoids(antenna.width, aim, arc) }
            and is_consecutive(site, plan.served_by, index, first_edge(antenna.width, aim))
        }
    }
}

pub spec fn always_serves(antenna: Antenna, aim: Aim, position: Position) -> Bool {
  position.east * position.east + position.north * position.north <= antenna.range * antenna.range
    and position.bearing() is some(bearing)
    and always_covers(antenna.width, aim, bearing)
}

pub spec fn always_covers(width: Width, aim: Aim, bearing: Bearing) -> Bool {
  every middle in aim.bearing - aim.room..=aim.bearing + aim.room {
    is_in_beam(width, middle, bearing.tick) and is_in_beam(width, middle, bearing.ceiling())
  }
}

pub spec fn always_avoids(width: Width, aim: Aim, forbidden: Arc) -> Bool {
  every middle in aim.bearing - aim.room..=aim.bearing + aim.room {
    every tick: Tick {
      not (is_in_beam(width, middle, tick) and forbidden.has(tick))
    }
  }
}

// A direction is in a beam if it's at most half the width from the middle, one way or the other.
pub spec fn is_in_beam(width: Int, middle: Int, tick: Int) -> Bool {
  turn = (tick - middle).floor_mod(full_turn)
  2 * turn <= width or 2 * (full_turn - turn) <= width
}

pub fn passes_check(site: Site, plan: Plan) -> Bool {
  claim result == is_safe(site, plan)

  if plan.aims.size != site.antennas.size { return false }
  if plan.served_by.size != site.customers.size { return false }

  for index, customer in site.customers {
    server = plan.served_by[index] else continue
    antenna = site.antennas.get(server) else return false
    aim = plan.aims[server] else return false
    if not serves(antenna, aim, customer.position) { return false }
  }

  for index, antenna in site.antennas {
    if plan.load(index) > antenna.capacity { return false }
    aim = plan.aims[index] else continue
    if not site.forbidden.all(arc => avoids(antenna.width, aim, arc)) { return false }
    start = first_edge(antenna.width, aim)
    if not passes_group_check(site, plan.served_by, index, start) { return false }
  }

  true
}

pub spec fn is_within(site: Site, limits: Limits, plan: Plan) -> Bool {
  (if limits.max_turns is some(most) { turn_count(site, plan, site.antennas.size) <= most })
    and every each in plan.aims {
      if each is some(aim) { aim.room >= limits.min_room }
    }
}

// Counts those among the first `count` antennas that are mounted, and are on at another bearing.
spec fn turn_count(site: Site, plan: Plan, count: Int) -> Int {
  range_list(0, count).count(i => {
    site.antennas.get(i)?.aimed is some(today)
      and plan.aims.get(i) is some(some(aim))
      and aim.bearing != today
  })
}

pub fn passes_limits_check(site: Site, limits: Limits, plan: Plan) -> Bool {
  claim result == is_within(site, limits, plan)

  if limits.max_turns is some(most) and plan.turns(site) > most { return false }
  not plan.aims.any(each => each is some(aim) and aim.room < limits.min_room)
}

fn serves(antenna: Antenna, aim: Aim, position: Position) -> Bool {
  claim result == always_serves(antenna, aim, position)

  antenna.reaches(position)
    and position.bearing() is some(bearing)
    and covers(antenna.width, aim, bearing)
}

// What's covered whatever the error is the beam with the room taken off each side.
pub fn covers(width: Width, aim: Aim, bearing: Bearing) -> Bool {
  claim result == always_covers(width, aim, bearing)

  // The worst errors are those that turn the beam's back toward the customer.
  prove if always_covers(width, aim, bearing) {
    is_in_beam(width, nearest_middle(aim, bearing.tick + full_turn / 2), bearing.tick)
      and is_in_beam(
        width,
        nearest_middle(aim, bearing.ceiling() + full_turn / 2),
        bearing.ceiling(),
      )
  }

  span = Angle.of(width - 2 * aim.room) else return false
  Arc { start: direction(aim.bearing - span / 2), span }.covers(bearing)
}

// What some error could sweep is the beam with the room added to each side.
pub fn avoids(width: Width, aim: Aim, forbidden: Arc) -> Bool {
  claim result == always_avoids(width, aim, forbidden)

  // The worst errors are those that turn the beam toward either end of the arc.
  prove if always_avoids(width, aim, forbidden) {
    not is_in_beam(width, nearest_middle(aim, forbidden.start), forbidden.start)
      and not is_in_beam(width, nearest_middle(aim, forbidden.end()), forbidden.end())
      and is_in_beam(width, aim.bearing, aim.bearing)
      and not forbidden.has(aim.bearing)
  }

  span = Angle.of(width + 2 * aim.room) else return false
  not Arc { start: direction(aim.bearing - span / 2), span }.overlaps(forbidden)
}

// Returns the middle that's nearest to `tick`, among those within the room for error.
spec fn nearest_middle(aim: Aim, tick: Int) -> Int {
  claim aim.bearing - aim.room <= result <= aim.bearing + aim.room

  turn = (tick - aim.bearing).floor_mod(full_turn)
  if 2 * turn <= full_turn {
    aim.bearing + min(turn, aim.room)
  } else {
    aim.bearing - min(full_turn - turn, aim.room)
  }
}
