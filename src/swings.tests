import random
import ./counts { OneToSeven }
import ./model { least_swing, total_swing }
import ./plans { Aim }
import ./sites { Antenna }

// Gives each antenna one customer, and a room that tells its aim from the others.
fn site_and_plan(swings: [(Tick?, Tick?)]) -> (Site, Plan) {
  antennas =
    swings.map(((aimed, _)) => Antenna { name: "", width: 90_00, range: 1, capacity: 1, aimed })
  aims = List.filled_by(swings.size, i => swings[i].1.map(bearing => Aim { bearing, room: i }))
  served_by: List<Size?> = List.filled_by(swings.size, i => aims[i].map(_ => Size(i)))
  (Site { antennas, forbidden: [], customers: [] }, Plan { aims, served_by })
}

test "antennas swing the shorter way round, and their customers go with the aims" {
  (site, plan) = site_and_plan([(350_00, 170_00), (180_00, 10_00)])
  expect with_least_swing(site, plan)
    == Plan { aims: [plan.aims[1], plan.aims[0]], served_by: [1, 0] }
}

test "an antenna that's kept, off or not mounted doesn't trade aims" {
  (site, plan) =
    site_and_plan([(0, 90_00), (90_00, 90_00), (90_00, none), (none, 0), (180_00, 200_00)])
  expect with_least_swing(site, plan) == plan
}

test "antennas that differ in width, range or capacity don't trade aims" {
  (site, plan) = site_and_plan([(350_00, 170_00), (180_00, 10_00)])
  (width, range, capacity) = each((90_10, 1, 1), (90_00, 2, 1), (90_00, 1, 2))
  var mixed = copy site
  mixed.antennas[1] = Antenna { ..site.antennas[1], width, range, capacity }
  expect with_least_swing(mixed, plan) == plan
}

test "a tie can be left as it is, while another kind's aims are shared out again" {
  (site, plan) = site_and_plan([(10_00, 40_00), (20_00, 30_00), (350_00, 170_00), (180_00, 10_00)])
  var mixed = copy site
  for edit antenna in mixed.antennas[2..] { antenna.range = 2 }
  expect with_least_swing(mixed, plan).served_by == [1, 0, 3, 2]
  expect with_least_swing(mixed, plan, trades_only_to_gain: true).served_by == [0, 1, 3, 2]
}

test "no other way to share out the aims swings less" (seed: u32, antennas: OneToSeven) {
  var rng = random.new(seed)
  step = [1, 30_00][rng.below(2)]
  swings: List<(Tick?, Tick?)> = List.filled_by(antennas, _ => {
    today = step * rng.below(360_00 / step)
    (today, (today + step * rng.between(1, 360_00 / step - 1)) % 360_00)
  })

  (site, plan) = site_and_plan(swings)
  shared = with_least_swing(site, plan)
  today = site.antennas.filter_map(antenna => antenna.aimed)
  planned = shared.aims.filter_map(aim => aim?.bearing)
  expect total_swing(today, planned) == least_swing(today, planned)
  for customer, server in shared.served_by {
    expect server is some(antenna) and shared.aims[antenna] == plan.aims[customer]
  }
}
