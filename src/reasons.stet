// Says why a customer was left out. The first five reasons hold for any plan, and the rest describe
// the one that was made. A case's number is an antenna's.
import ./compass { Bearing }
import ./plans { Plan, beam }
import ./rings { stop_for }
import ./sites { Site }

pub type Reason =
  | at_mast
  | out_of_range
  | forbidden
  | beside_forbidden
  | gap_too_narrow
  | cut_off_from(Size)
  | full(Size)
  | beyond(Size)
  | outside_beams

pub data LeftOut { customer: Size, reason: Reason }

pub fn left_out(site: Site, plan: Plan) -> List<LeftOut> {
  // The list has everyone who has no antenna, and nobody else.
  claim every entry in result { plan.served_by[entry.customer] is none }
  claim every i in 1..result.size { result[i - 1].customer < result[i].customer }
  claim result.size == plan.served_by.count(server => server is none)

  loads = List.filled_by(site.antennas.size, antenna => plan.load(antenna))
  var entries = List<LeftOut>()
  for customer, server in plan.served_by {
    if server is none {
      entries.push(LeftOut { customer, reason: reason_for(site, plan, loads, customer) })
    }
  }

  entries
}

fn reason_for(site: Site, plan: Plan, loads: [Size], customer: Size) -> Reason {
  stop = stop_for(site, customer) else return :at_mast
  if not site.antennas.any(antenna => antenna.reaches(stop.position)) { return :out_of_range }
  if site.forbidden.any(arc => arc.covers(stop.bearing)) { return :forbidden }
  if site.forbidden.any(arc => arc.is_near(stop.bearing)) { return :beside_forbidden }
  if not site.antennas.any(antenna => stop.suits(antenna)) { return :gap_too_narrow }

  facing = antennas_facing(site, plan, stop.bearing)
  reaching = facing.filter(i => site.antennas[i].reaches(stop.position))

  // The search would have added this customer to such an antenna's group if they were neighbors.
  if reaching.first_where(i => loads[i] < site.antennas[i].capacity) is some(antenna) {
    return :cut_off_from(antenna)
  }

  if reaching.first() is some(antenna) { return :full(antenna) }
  if facing.first() is some(antenna) { :beyond(antenna) } else { :outside_beams }
}

fn antennas_facing(site: Site, plan: Plan, bearing: Bearing) -> List<Size> {
  var facing = List<Size>()
  for index, antenna in site.antennas {
    aim = plan.aims[index] else continue
    if beam(antenna.width, aim.bearing).covers(bearing) { facing.push(index) }
  }

  facing
}
