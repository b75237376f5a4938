// Rotates a site about its mast by quarters of a circle, which keeps its positions exact. It's a
// change of view, and has nothing to do with a crew turning an antenna.
import ./compass { direction, full_turn }
import ./geometry { Position }
import ./plans { Aim, Plan }
import ./sites { Site }

const right_angle = full_turn / 4

// Rotates the customers, the mounted antennas and the forbidden arcs clockwise.
pub fn rotated_site(take site: Site, quarters: Size) -> Site {
  for _ in 0..quarters {
    for edit antenna in site.antennas {
      antenna.aimed = antenna.aimed.map(today => direction(today + right_angle))
    }

    for edit arc in site.forbidden { arc.start = direction(arc.start + right_angle) }
    for edit customer in site.customers {
      customer.position = Position { east: customer.position.north, north: -customer.position.east }
    }
  }

  site
}

// Makes a plan for a site that was rotated this far into one for the site as it was.
pub fn rotated_back(take plan: Plan, quarters: Size) -> Plan {
  for edit each in plan.aims {
    each = each.map(aim => Aim { ..aim, bearing: direction(aim.bearing - quarters * right_angle) })
  }

  plan
}
