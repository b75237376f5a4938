// Turns a whole site about its mast. Quarter turns keep positions whole, so they're exact.
import ./compass { direction, full_turn }
import ./geometry { Position }
import ./plans { Aim, Plan }
import ./sites { Site }

const quarter_turn = full_turn / 4

// Turns the customers, the mounted antennas and the forbidden arcs clockwise.
pub fn turned_site(take site: Site, quarters: Size) -> Site {
  for _ in 0..quarters {
    for edit antenna in site.antennas {
      antenna.aimed = antenna.aimed.map(today => direction(today + quarter_turn))
    }

    for edit arc in site.forbidden { arc.start = direction(arc.start + quarter_turn) }
    for edit customer in site.customers {
      customer.position = Position { east: customer.position.north, north: -customer.position.east }
    }
  }

  site
}

// Makes a plan for a site that was turned this far into one for the site as it was.
pub fn turned_back(take plan: Plan, quarters: Size) -> Plan {
  for edit each in plan.aims {
    each = each.map(aim => Aim { ..aim, bearing: direction(aim.bearing - quarters * quarter_turn) })
  }

  plan
}
