// Writes a plan for people to read.
import ./compass { Arc, Tick, clockwise, in_degrees, ticks_per_degree }
import ./planner { Outcome }
import ./plans { Aim, Limits, Plan, always_avoids, avoids, beam, is_safe }
import ./reasons { Reason, left_out }
import ./sites { Antenna, Site }

pub fn describe(site: Site, outcome: Outcome, limits: Limits = Limits {}) -> Text uses nothing {
  proved require is_safe(site, outcome.plan)

  plan = outcome.plan
  customers = if site.customers.size == 1 { "customer" } else { "customers" }
  var text = "Serving {plan.served()} of {site.customers.size} {customers}.\n"
  if site.mounted() > 0 {
    antennas = if site.mounted() == 1 { "antenna" } else { "antennas" }
    text.add("Turning {plan.turns(site)} of {site.mounted()} mounted {antennas}.\n")
  }

  if not outcome.is_certainly_fullest {
    text.add("There are too many kinds of antenna to try every order, so another may serve more.\n")
  }

  for index, antenna in site.antennas {
    text.add("\n{antenna.name}: ")
    text.add(
      if plan.aims[index] is some(aim) {
        describe_beam(site, plan, index, aim, limits)
      } else if is_mounted_badly(site, antenna, limits) {
        "switch off, not clear of forbidden directions\n"
      } else {
        "switch off, no customers\n"
      }
    )
  }

  entries = left_out(site, plan, limits)
  if not entries.is_empty() { text.add("\nLeft out:\n") }
  for entry in entries {
    text.add("  {site.customers[entry.customer].name}: {describe_reason(site, entry.reason)}\n")
  }

  text
}

fn is_mounted_badly(site: Site, antenna: Antenna, limits: Limits) -> Bool {
  claim result
    == (antenna.aimed is some(bearing) and any arc in site.forbidden {
      not always_avoids(antenna.width, Aim { bearing, room: limits.min_room }, arc)
    })

  aim = Aim { bearing: antenna.aimed else return false, room: limits.min_room }
  not site.forbidden.all(arc => avoids(antenna.width, aim, arc))
}

fn describe_beam(site: Site, plan: Plan, index: Size, aim: Aim, limits: Limits) -> Text {
  antenna = site.antennas[index]
  arc = beam(antenna.width, aim.bearing)
  mark = if is_too_tight(antenna, aim, limits) { ", too tight to round" } else { "" }
  "aim {in_degrees(aim.bearing)} ± {in_degrees(aim.room)}, "
    + "beam {in_degrees(arc.start)} to {in_degrees(arc.end())}, "
    + "load {plan.load(index)} of {antenna.capacity}{describe_work(antenna, aim)}{mark}\n"
    + describe_group(site, plan, index, arc)
}

// Says whether this is a new aim that the crew can't set in whole degrees, though they asked to.
fn is_too_tight(antenna: Antenna, aim: Aim, limits: Limits) -> Bool {
  limits.rounds_aims and aim.bearing != antenna.aimed and aim.bearing % ticks_per_degree != 0
}

fn describe_work(antenna: Antenna, aim: Aim) -> Text {
  today = antenna.aimed else return ""
  if aim.bearing == today { ", keep as mounted" } else { ", turn from {in_degrees(today)}" }
}

fn describe_group(site: Site, plan: Plan, antenna: Size, arc: Arc) -> Text {
  members(site, plan, antenna, arc)
    .map(member => "  {site.customers[member.customer].name} at {in_degrees(member.tick)}\n")
    .join("")
}

type Member { customer: Size, tick: Tick }

// Lists an antenna's customers clockwise across its beam.
fn members(site: Site, plan: Plan, antenna: Size, arc: Arc) -> List<Member> {
  // It has each of them once, with their own bearing, and nobody else.
  claim result.size == plan.served_by.count(server => server == antenna)
  claim every customer, server in plan.served_by {
    if server == antenna {
      any member in result { member.customer == customer }
    }
  }

  claim every member in result {
    plan.served_by[member.customer] == antenna
      and site.customers[member.customer].position.bearing()?.tick == member.tick
  }

  var found = List<Member>()
  for customer, server in plan.served_by {
    if server != antenna { continue }
    bearing =
      site.customers[customer].position.bearing() else panic("a served customer has a bearing")
    found.push(Member { customer, tick: bearing.tick })
  }

  found.sort_by(member => clockwise(arc.start, member.tick))
  found
}

fn describe_reason(site: Site, reason: Reason) -> Text {
  match reason {
    :at_mast => "at the mast itself, in no direction"
    :out_of_range => "out of every antenna's range"
    :forbidden => "in a forbidden direction"
    :beside_forbidden => "less than 0.01° from a forbidden direction"
    :gap_too_narrow => "no antenna in range fits between the forbidden directions on either side"
    :cut_off_from(i) =>
      "in the beam of {site.antennas[i].name}, but cut off from its group by another"
    :near_edge(i) => "in the beam of {site.antennas[i].name}, but too near its edge"
    :full(i) => "in the beam of {site.antennas[i].name}, which is full"
    :beyond(i) => "in the direction of {site.antennas[i].name}, but out of its range"
    :outside_beams => "outside every beam"
  }
}
