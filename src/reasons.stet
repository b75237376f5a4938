// Says why a customer was left out. The first five reasons hold for any plan, and the rest describe
// the one that was made. A case's number is an antenna's.
import ./compass { Angle, Bearing, Tick, direction }
import ./geometry { Position }
import ./plans { Aim, Limits, Plan, always_covers, beam, covers }
import ./rings { Stop, cannot_cover, stop_for, unsuited_means_uncoverable }
import ./sites { Site }

pub type Reason =
  | at_mast
  | out_of_range
  | forbidden
  | beside_forbidden
  | gap_too_narrow
  | cut_off_from(Size)
  | near_edge(Size)
  | full(Size)
  | beyond(Size)
  | outside_beams

pub data LeftOut { customer: Size, reason: Reason }

// What each reason says. For `cut_off_from`, that another group is in the way is only tested.
spec fn is_true(
  reason: Reason,
  site: Site,
  limits: Limits,
  plan: Plan,
  position: Position,
) -> Bool {
  bearing = position.bearing() else return reason is :at_mast
  match reason {
    :at_mast => false
    :out_of_range => every antenna in site.antennas { not antenna.reaches(position) }
    :forbidden => any arc in site.forbidden { arc.covers(bearing) }
    :beside_forbidden => (any arc in site.forbidden { arc.is_near(bearing) })
      and every arc in site.forbidden { not arc.covers(bearing) }
    :gap_too_narrow => (every arc in site.forbidden { not arc.is_near(bearing) })
      and (any antenna in site.antennas { antenna.reaches(position) })
      and every antenna in site.antennas {
        if antenna.reaches(position) { cannot_cover(site.forbidden, antenna.width, bearing) }
      }
    :cut_off_from(i) => could_take(site, plan, i, position, limits.min_room)
    :near_edge(i) => could_take(site, plan, i, position, 0)
      and (every j in 0..i { not could_take(site, plan, j, position, 0) })
      and every j in 0..site.antennas.size {
        not could_take(site, plan, j, position, limits.min_room)
      }
    :full(i) => faces(site, plan, i, bearing)
      and site.antennas[i].reaches(position)
      and every j in 0..site.antennas.size {
        if faces(site, plan, j, bearing) and site.antennas[j].reaches(position) {
          not has_space(site, plan, j)
        }
      }
    :beyond(i) => faces(site, plan, i, bearing) and every j in 0..site.antennas.size {
      if faces(site, plan, j, bearing) { not site.antennas[j].reaches(position) }
    }
    :outside_beams => every j in 0..site.antennas.size { not faces(site, plan, j, bearing) }
  }
}

spec fn faces(site: Site, plan: Plan, antenna: Int, bearing: Bearing) -> Bool {
  0 <= antenna < site.antennas.size
    and plan.aims.get(antenna) is some(some(aim))
    and always_covers(site.antennas[antenna].width, Aim { ..aim, room: 0 }, bearing)
}

// Says whether the antenna reaches a position, isn't full, and has it `room` inside both edges.
spec fn could_take(site: Site, plan: Plan, antenna: Int, position: Position, room: Angle) -> Bool {
  0 <= antenna < site.antennas.size
    and plan.aims.get(antenna) is some(some(aim))
    and position.bearing() is some(bearing)
    and always_covers(site.antennas[antenna].width, Aim { ..aim, room }, bearing)
    and site.antennas[antenna].reaches(position)
    and has_space(site, plan, antenna)
}

spec fn has_space(site: Site, plan: Plan, antenna: Int) -> Bool {
  plan.served_by.count(server => server == antenna) < site.antennas[antenna].capacity
}

pub fn left_out(site: Site, plan: Plan, limits: Limits = Limits {}) -> List<LeftOut> {
  // The list has everyone who has no antenna, and nobody else.
  claim every entry in result { plan.served_by[entry.customer] is none }
  claim every i in 1..result.size { result[i - 1].customer < result[i].customer }
  claim result.size == plan.served_by.count(server => server is none)

  claim every entry in result {
    is_true(entry.reason, site, limits, plan, site.customers[entry.customer].position)
  }

  loads = List.filled_by(site.antennas.size, antenna => plan.load(antenna))
  var entries = List<LeftOut>()
  for customer, server in plan.served_by {
    if server is none {
      entries.push(LeftOut { customer, reason: reason_for(site, limits, plan, loads, customer) })
    }
  }

  entries
}

fn reason_for(site: Site, limits: Limits, plan: Plan, loads: [Size], customer: Size) -> Reason {
  proved require loads.size == site.antennas.size
  proved require every i, load in loads { load == plan.served_by.count(server => server == i) }
  claim is_true(result, site, limits, plan, site.customers[customer].position)

  stop = stop_for(site, customer) else return :at_mast
  if not site.antennas.any(antenna => antenna.reaches(stop.position)) { return :out_of_range }
  if site.forbidden.any(arc => arc.covers(stop.bearing)) { return :forbidden }
  if site.forbidden.any(arc => arc.is_near(stop.bearing)) { return :beside_forbidden }
  prove every antenna in site.antennas {
    if antenna.reaches(stop.position) and not stop.suits(antenna) {
      cannot_cover(site.forbidden, antenna.width, stop.bearing)
    }
  } by {
    unsuited_means_uncoverable(site.forbidden, stop, antenna)
  }

  if not site.antennas.any(antenna => stop.suits(antenna)) { return :gap_too_narrow }

  // The search would have added this customer to such an antenna's group if they were neighbors.
  if first_taker(site, plan, loads, stop, limits.min_room) is some(antenna) {
    return :cut_off_from(antenna)
  }

  if first_taker(site, plan, loads, stop, 0) is some(antenna) { return :near_edge(antenna) }

  facing = antennas_facing(site, plan, stop.bearing)
  reaching = facing.filter(i => site.antennas[i].reaches(stop.position))
  if reaching.first() is some(antenna) { return :full(antenna) }
  if facing.first() is some(antenna) { :beyond(antenna) } else { :outside_beams }
}

fn first_taker(site: Site, plan: Plan, loads: [Size], stop: Stop, room: Angle) -> Size? {
  proved require loads.size == site.antennas.size and stop.position.bearing() == stop.bearing
  proved require every i, load in loads { load == plan.served_by.count(server => server == i) }
  claim if result is some(i) { could_take(site, plan, i, stop.position, room) }
  claim every i in 0..(result else site.antennas.size) {
    not could_take(site, plan, i, stop.position, room)
  }

  for index, antenna in site.antennas {
    if loads[index] >= antenna.capacity or not antenna.reaches(stop.position) { continue }
    aim = plan.aims[index] else continue
    if covers(antenna.width, Aim { ..aim, room }, stop.bearing) { return index }
  }

  none
}

fn antennas_facing(site: Site, plan: Plan, bearing: Bearing) -> List<Size> {
  claim every i in result { faces(site, plan, i, bearing) }
  claim every i in 0..site.antennas.size {
    if faces(site, plan, i, bearing) { result.has(i) }
  }

  var facing = List<Size>()
  for index, antenna in site.antennas {
    aim = plan.aims[index] else continue
    if beam(antenna.width, aim.bearing).covers(bearing) { facing.push(index) }
  }

  facing
}
