// The customers in clockwise order, and the beams that can cover a run of them.
import ./compass { Angle, Arc, Bearing, clockwise, direction, full_turn }
import ./geometry { Position, is_before }
import ./plans { Aim }
import ./sites { Antenna, Site, Width }

// A customer, as seen from the mast.
pub data Stop {
  customer: Size,
  position: Position,
  bearing: Bearing,
  clear_behind: Angle,  // The turn from `bearing.tick` back to the nearest forbidden direction.
  clear_ahead: Angle,   // The same, clockwise.
}

// Returns none for a customer at the mast itself.
pub fn stop_for(site: Site, customer: Size) -> Stop? {
  position = site.customers[customer].position
  bearing = try position.bearing()
  var stop = Stop { customer, position, bearing, clear_behind: full_turn, clear_ahead: full_turn }
  for arc in site.forbidden {
    if arc.has(bearing.tick) { return Stop { ..stop, clear_behind: 0, clear_ahead: 0 } }
    stop.clear_behind = min(stop.clear_behind, clockwise(arc.end(), bearing.tick))
    stop.clear_ahead = min(stop.clear_ahead, clockwise(bearing.tick, arc.start))
  }

  stop
}

// Returns the aim with the most room for error among those that cover `span` ticks clockwise from
// this stop, and touch nothing forbidden. The beam can turn one way until an edge passes through
// the first customer or nears a forbidden direction, and likewise the other way for the last.
fn Stop.best_aim(self, width: Width, span: Int) -> Aim? {
  // These say how far behind the stop the beam may begin.
  least = max(0, width - @clear_ahead + 1)
  most = min(width - span, @clear_behind - 1)
  if least > most { return none }
  Aim {
    bearing: direction(@bearing.tick - (least + most) / 2 + width / 2),
    room: (most - least) / 2,
  }
}

// Says whether the antenna could serve this customer if it had no others.
pub fn Stop.suits(self, antenna: Antenna) -> Bool {
  antenna.reaches(@position)
    and @best_aim(antenna.width, @bearing.ceiling() - @bearing.tick) is not none
}

// A ring's places count two laps, so that a run across due north is a plain range like any other.
pub type Ring { stops: List<Stop> }

// Leaves out the customers whom no antenna suits. In one direction, the nearest come first.
pub fn Ring.of(site: Site) -> Ring {
  var stops = List<Stop>()
  for customer in 0..site.customers.size {
    stop = stop_for(site, customer) else continue
    if site.antennas.any(antenna => stop.suits(antenna)) { stops.push(stop) }
  }

  stops.sort_by(stop => stop.position.squared_distance())
  stops.sort_with((a, b) => is_before(a.position, b.position))
  Ring { stops }
}

pub fn Ring.lap(self) -> Size { @stops.size }

pub fn Ring.stop(self, place: Int) -> read Stop {
  @stops[if place < @lap() { place } else { place - @lap() }]
}

// Returns the best aim for the places from `first` through `last`, or none if no beam covers them.
pub fn Ring.best_aim(self, width: Width, first: Int, last: Int) -> Aim? {
  require first <= last

  passes_north = first < @lap() <= last
  end = @stop(last).bearing.ceiling() + if passes_north { full_turn } else { 0 }
  @stop(first).best_aim(width, end - @stop(first).bearing.tick)
}
