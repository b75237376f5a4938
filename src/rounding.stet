// Rounds a plan's new aims to whole degrees, wherever that breaks no rule.
import ./compass { Angle, Tick, whole_degrees_beside }
import ./groups { passes_group_check }
import ./plans { Aim, Plan, first_edge }
import ./rings { stop_for }
import ./sites { Antenna, Site }

// An aim with too little room to spare stays as it is.
pub fn with_whole_aims(site: Site, take plan: Plan, min_room: Angle) -> Plan {
  claim result.served_by == (old plan).served_by and result.aims.size == (old plan).aims.size
  claim every i, antenna in site.antennas {
    may_become(antenna, (old plan).aims[i], result.aims[i])
  }

  var aims = copy plan.aims
  for index, antenna in site.antennas {
    exact = plan.aims[index] else continue
    if exact.bearing == antenna.aimed { continue }
    for bearing in whole_degrees_beside(exact.bearing) {
      if aim_at(site, plan, index, bearing) is some(whole) and whole.room >= min_room {
        aims[index] = whole
        break
      }
    }
  }

  Plan { aims, served_by: plan.served_by }
}

// Only a new aim changes, and only to a whole degree beside it. So no antenna becomes a turned one.
spec fn may_become(antenna: Antenna, before: Aim?, after: Aim?) -> Bool {
  after == before
    or (before is some(exact)
      and exact.bearing != antenna.aimed
      and after is some(whole)
      and whole_degrees_beside(exact.bearing).has(whole.bearing))
}

// Returns none if the antenna can't serve its group from this bearing.
fn aim_at(site: Site, plan: Plan, antenna: Size, bearing: Tick) -> Aim? {
  claim if result is some(aim) { aim.bearing == bearing }

  width = site.antennas[antenna].width
  var aim = Aim { bearing, room: width / 2 }
  for customer, server in plan.served_by {
    if server != antenna { continue }
    stop = stop_for(site, customer) else panic("a served customer has a bearing")
    aim.room = min(aim.room, try stop.room_at(width, bearing))
  }

  // The gap behind a beam that's nearly a full circle can jump into the middle of its group.
  if passes_group_check(site, plan.served_by, antenna, first_edge(width, aim)) { aim } else { none }
}
