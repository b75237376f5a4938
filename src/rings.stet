// The customers in clockwise order, and the beams that can cover a run of them.
import ./compass { Angle, Arc, Bearing, Tick, clockwise, direction, full_turn }
import ./geometry { Position, is_before }
import ./plans { Aim, always_avoids, always_covers, is_in_beam }
import ./sites { Antenna, Site, Width }

// A customer, as seen from the mast.
pub data Stop {
  customer: Size,
  position: Position,
  bearing: Bearing,
  clear_behind: Angle,  // The turn from `bearing.tick` back to the nearest forbidden direction.
  clear_ahead: Angle,   // The same, clockwise.
}

// Says whether the stop's two clear turns are right for these forbidden arcs.
pub spec fn Stop.is_measured(self, forbidden: [Arc]) -> Bool {
  tick = @bearing.tick
  if forbidden.any(arc => arc.has(tick)) { return @clear_behind == 0 and @clear_ahead == 0 }
  (every arc in forbidden {
    @clear_behind <= clockwise(arc.end(), tick) and @clear_ahead <= clockwise(tick, arc.start)
  })
    and (@clear_behind == full_turn
      or any arc in forbidden { @clear_behind == clockwise(arc.end(), tick) })
    and (@clear_ahead == full_turn
      or any arc in forbidden { @clear_ahead == clockwise(tick, arc.start) })
}

// Returns none for a customer at the mast itself.
pub fn stop_for(site: Site, customer: Size) -> Stop? {
  claim (result is none) == site.customers[customer].position.is_at_mast()
  claim if result is some(stop) {
    stop.customer == customer
      and stop.position == site.customers[customer].position
      and stop.position.bearing() == stop.bearing
      and stop.is_measured(site.forbidden)
  }

  position = site.customers[customer].position
  bearing = try position.bearing()
  var stop = Stop { customer, position, bearing, clear_behind: full_turn, clear_ahead: full_turn }
  for index, arc in site.forbidden {
    invariant stop.customer == customer and stop.position == position and stop.bearing == bearing
    invariant every earlier in site.forbidden[..index] { not earlier.has(bearing.tick) }
    invariant stop.is_measured(site.forbidden[..index])

    if arc.has(bearing.tick) { return Stop { ..stop, clear_behind: 0, clear_ahead: 0 } }
    stop.clear_behind = min(stop.clear_behind, clockwise(arc.end(), bearing.tick))
    stop.clear_ahead = min(stop.clear_ahead, clockwise(bearing.tick, arc.start))
  }

  stop
}

// Returns how far behind this stop a beam may begin, at least and at most, if it's to cover `span`
// ticks clockwise and touch nothing forbidden. The beam can turn one way until an edge passes
// through the first customer or nears a forbidden direction, and likewise the other way for the
// last.
fn Stop.leeway(self, width: Width, span: Int) -> (Int, Int) {
  (max(0, width - @clear_ahead + 1), min(width - span, @clear_behind - 1))
}

// Returns the aim with the most room for error among such beams.
fn Stop.best_aim(self, width: Width, span: Int) -> Aim? {
  (least, most) = @leeway(width, span)
  if least > most { return none }
  Aim {
    bearing: direction(@bearing.tick - (least + most) / 2 + width / 2),
    room: (most - least) / 2,
  }
}

// Does the same for a beam whose middle has to stay at `bearing`.
fn Stop.kept_aim(self, width: Width, span: Int, bearing: Tick) -> Aim? {
  (least, most) = @leeway(width, span)
  behind = clockwise(direction(bearing - width / 2), @bearing.tick)
  if not (least <= behind <= most) { return none }
  Aim { bearing, room: min(behind - least, most - behind) }
}

// Returns the room for error that this customer alone leaves a beam whose middle is at `bearing`.
pub fn Stop.room_at(self, width: Width, bearing: Tick) -> Angle? {
  @kept_aim(width, @bearing.ceiling() - @bearing.tick, bearing)?.room
}

// Says whether the beam holds all of `covered` and nothing forbidden, whatever its error.
spec fn is_good_aim(forbidden: [Arc], width: Width, covered: Arc, aim: Aim) -> Bool {
  (every middle in aim.bearing - aim.room..=aim.bearing + aim.room {
    (covered.start - middle + width / 2).floor_mod(full_turn) + covered.span <= width
  }) and every arc in forbidden { always_avoids(width, aim, arc) }
}

// The aim that's chosen for a group covers it, and is clear.
pub proof fn best_aim_is_good(forbidden: [Arc], stop: Stop, width: Width, span: Angle) {
  require stop.is_measured(forbidden)
  claim if stop.best_aim(width, span) is some(best) {
    is_good_aim(forbidden, width, Arc { start: stop.bearing.tick, span }, best)
  }
}

// If any aim covers a group and is clear, one is chosen, and it has at least as much room. So
// does an antenna that's kept at that aim's bearing.
pub proof fn no_aim_has_more_room(
  forbidden: [Arc],
  stop: Stop,
  width: Width,
  span: Angle,
  other: Aim,
) {
  require stop.is_measured(forbidden)
  require is_good_aim(forbidden, width, Arc { start: stop.bearing.tick, span }, other)
  claim stop.best_aim(width, span) is some(best) and best.room >= other.room
  claim stop.kept_aim(width, span, other.bearing) is some(kept) and kept.room >= other.room

  behind = (stop.bearing.tick - other.bearing + width / 2).floor_mod(full_turn)

  // Turning by the whole room never takes an edge past the group, so it can't come round again.
  back = min(other.room, width - span - behind + 1)
  ahead = min(other.room, behind + 1)
  prove (stop.bearing.tick - (other.bearing - back) + width / 2).floor_mod(full_turn) + span
    <= width
  prove (stop.bearing.tick - (other.bearing + ahead) + width / 2).floor_mod(full_turn) + span
    <= width
  prove behind + other.room + span <= width and behind - other.room >= 0
  prove every arc in forbidden { not arc.has(stop.bearing.tick) }
  prove every arc in forbidden { not is_in_beam(width, other.bearing - other.room, arc.end()) }
  prove every arc in forbidden { not is_in_beam(width, other.bearing + other.room, arc.start) }
  prove behind + other.room < stop.clear_behind
  prove width - behind + other.room < stop.clear_ahead
}

// An antenna that's kept stays at exactly its bearing, covers its group, and is clear.
pub proof fn kept_aim_is_good(
  forbidden: [Arc],
  stop: Stop,
  width: Width,
  span: Angle,
  bearing: Tick,
) {
  require stop.is_measured(forbidden)
  claim if stop.kept_aim(width, span, bearing) is some(kept) {
    kept.bearing == bearing
      and is_good_aim(forbidden, width, Arc { start: stop.bearing.tick, span }, kept)
  }
}

// Says whether every beam of this width that holds the bearing also touches something forbidden.
pub spec fn cannot_cover(forbidden: [Arc], width: Width, bearing: Bearing) -> Bool {
  every aim: Aim {
    not (always_covers(width, aim, bearing)
      and every arc in forbidden { always_avoids(width, aim, arc) })
  }
}

pub proof fn unsuited_means_uncoverable(forbidden: [Arc], stop: Stop, antenna: Antenna) {
  require stop.is_measured(forbidden), antenna.reaches(stop.position)
  claim if not stop.suits(antenna) { cannot_cover(forbidden, antenna.width, stop.bearing) }

  prove every aim: Aim {
    if always_covers(antenna.width, aim, stop.bearing)
        and every arc in forbidden { always_avoids(antenna.width, aim, arc) } {
      stop.suits(antenna)
    }
  } by {
    no_aim_has_more_room(
      forbidden,
      stop,
      antenna.width,
      stop.bearing.ceiling() - stop.bearing.tick,
      aim,
    )
  }
}

// Says whether the antenna could serve this customer if it had no others.
pub fn Stop.suits(self, antenna: Antenna) -> Bool {
  antenna.reaches(@position)
    and @best_aim(antenna.width, @bearing.ceiling() - @bearing.tick) is not none
}

// A ring's places count two laps, so that a run across due north is a plain range like any other.
pub type Ring { stops: List<Stop> }

// Leaves out the customers whom no antenna suits. In one direction, the nearest come first.
pub fn Ring.of(site: Site) -> Ring {
  var stops = List<Stop>()
  for customer in 0..site.customers.size {
    stop = stop_for(site, customer) else continue
    if site.antennas.any(antenna => stop.suits(antenna)) { stops.push(stop) }
  }

  stops.sort_by(stop => stop.position.squared_distance())
  stops.sort_with((a, b) => is_before(a.position, b.position))
  Ring { stops }
}

pub fn Ring.lap(self) -> Size { @stops.size }

pub fn Ring.stop(self, place: Int) -> read Stop {
  @stops[if place < @lap() { place } else { place - @lap() }]
}

// Returns the best aim for the places from `first` through `last`, or none if no beam covers them.
// With `kept_at`, that's the only bearing that it may have.
pub fn Ring.best_aim(self, width: Width, first: Int, last: Int, kept_at: Tick? = none) -> Aim? {
  require first <= last

  passes_north = first < @lap() <= last
  end = @stop(last).bearing.ceiling() + if passes_north { full_turn } else { 0 }
  span = end - @stop(first).bearing.tick
  if kept_at is some(bearing) { return @stop(first).kept_aim(width, span, bearing) }
  @stop(first).best_aim(width, span)
}
