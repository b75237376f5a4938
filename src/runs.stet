// The runs of places that a sweep gives its antennas, and the plan that they make.
import ./compass { Tick }
import ./plans { Aim, Plan }
import ./rings { Ring }
import ./sites { Site }

// The antenna serves those in its range in `start..end`, who may be nobody.
pub data Run { antenna: Size, start: Int, end: Int, kept_at: Tick? = none }

pub fn plan_of(site: Site, ring: Ring, runs: [Run]) -> Plan {
  var aims = List<Aim?>.filled(site.antennas.size, none)
  var served_by = List<Size?>.filled(site.customers.size, none)
  for run in runs {
    antenna = site.antennas[run.antenna]
    var group = List<Int>()
    for place in run.start..run.end {
      if antenna.reaches(ring.stop(place).position) { group.push(place) }
    }

    first = group.first() else continue
    aim = ring.best_aim(antenna.width, first, group[group.size - 1], run.kept_at)
    aims[run.antenna] = aim else panic("a beam covers any part of a run")
    for place in group { served_by[ring.stop(place).customer] = run.antenna }
  }

  Plan { aims, served_by }
}
