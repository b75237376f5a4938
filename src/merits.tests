// Reads one of the program's plans in the model's terms, so that tests can compare the two.
import ./model { Duty, Merit, merit_of }
import ./plans { Plan }
import ./sites { Site }

pub fn duties_in(site: Site, plan: Plan) -> List<Duty> {
  List.filled_by(site.antennas.size, i => Duty {
    load: plan.load(i),
    room: plan.aims[i]?.room else 0,
    is_turned: site.antennas[i].aimed is some(today)
      and plan.aims[i] is some(aim)
      and aim.bearing != today,
  })
}

pub fn merit_in(site: Site, plan: Plan) -> Merit { merit_of(site, duties_in(site, plan)) }
