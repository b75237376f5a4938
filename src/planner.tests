import random
import ./counts { NineToTwenty, OneToEight, OneToFive, OneToTen, OneToThree, TwoToSix }
import ./geometry { Position }
import ./merits { duties_in, merit_in }
import ./model { Duty, Merit, every_plan, least_swing, merit_of, total_swing }
import ./plain { plain_best, plain_best_in_order }
import ./plans { Aim }
import ./rings { Ring }
import ./samples {
  busy_site, even_site, hamlet_site, mounted, mounted_site, mounted_site_or_hamlets, random_limits,
  random_site, tight_site, with_kinds,
}
import ./site_file

fn plan_for(text: Str) -> Plan { make_plan(site_file.parse(text)).plan }

fn Plan.loads(self) -> List<Int> { List.filled_by(@aims.size, i => @load(i)) }

fn merit_for(site: Site, limits: Limits = Limits {}) -> Merit {
  merit_in(site, make_plan(site, limits).plan)
}

fn expect_best(site: Site, limits: Limits = Limits {}) {
  ours = duties_in(site, make_plan(site, limits).plan)
  plans = every_plan(site, limits)
  expect plans.has(ours)
  merit = merit_of(site, ours)
  for other in plans { expect not merit_of(site, other).beats(merit) }

  // This holds the plain search to the model too, since larger sites rely on it.
  expect plain_best(site, limits) == merit
}

fn village(name: Str, north: Int, size: Int) -> Text {
  List.filled_by(size, i => "customer {name}{i} {i} {north}\n").join("")
}

// Each antenna has its own range, so no two are alike.
fn different_antennas(count: Int, width: Int) -> Text {
  List.filled_by(count, i => "antenna a{i} width {width} range {900 + i} capacity 3\n").join("")
}

// Says whether an antenna that's off could take someone who's left out, and break no rule.
fn wastes_an_antenna(site: Site, limits: Limits = Limits {}) -> Bool {
  plan = make_plan(site, limits).plan
  ring = Ring.of(site)
  for index, antenna in site.antennas {
    if plan.load(index) > 0 { continue }
    for place in 0..ring.lap() {
      customer = ring.stop(place).customer
      if plan.served_by[customer] is not none { continue }
      var fuller = copy plan
      fuller.served_by[customer] = index
      for kept_at in [none, antenna.aimed] {
        fuller.aims[index] = ring.best_aim(antenna.width, place, place, kept_at)
        if passes_check(site, fuller) and passes_limits_check(site, limits, fuller) { return true }
      }
    }
  }

  false
}

fn expect_best_counts(site: Site, limits: Limits) {
  (ours, best) = (merit_for(site, limits), plain_best(site, limits))
  expect (ours.served, ours.turns) == (best.served, best.turns)
}

fn Plan.groups(self) -> Set<List<Bool>> {
  Set.of(List.filled_by(@aims.size, i => @served_by.map(server => server == i)))
}

test "with up to three antennas, the model finds no better plan" (seed: u32, antennas: OneToThree) {
  expect_best(random_site(seed, antennas, 6))
}

test "with four antennas, the model finds no better plan" {
  expect_best(random_site(u32(each(0..60)), 4, 6))
}

test "with five to eight antennas, the model finds no better plan" {
  expect_best(random_site(u32(each(0..6)), each(5..=8), 4))
}

test "within any limits, the model finds no better plan" (seed: u32, antennas: OneToThree) {
  expect_best(random_site(seed, antennas, 6), random_limits(seed))
}

test "with up to three mounted antennas, the model finds no better plan" (
  seed: u32,
  antennas: OneToThree,
) {
  expect_best(mounted(random_site(seed, antennas, 6), seed), random_limits(seed))
}

test "with up to eight mounted antennas, the model finds no better plan" {
  seed = u32(each(0..8))
  expect_best(mounted(random_site(seed, each(4, 6, 8), 4), seed), random_limits(seed))
}

test "reordering the antennas changes neither the number served, the shares nor the rooms" (
  seed: u32,
  antennas: OneToEight,
) {
  site = busy_site(seed, antennas, 50)
  var rng = random.new(seed), reordered = copy site
  rng.shuffle(edit reordered.antennas)
  expect merit_for(reordered) == merit_for(site)
}

test "a plain search finds nothing better on a larger site" (seed: u32, antennas: OneToFive) {
  site = busy_site(seed, antennas, 60 / (antennas + 1))
  expect merit_for(site) == plain_best(site)
}

test "a plain search finds nothing better among evenly spread customers" (
  seed: u32,
  antennas: TwoToSix,
) {
  site = even_site(seed, antennas, 60 + Int(seed % 61))
  expect merit_for(site) == plain_best(site)
}

test "a plain search finds nothing better with up to 300 customers, or up to eight antennas" {
  set_time_limit(120s)
  (antennas, customers) = each((2, 300), (3, 300), (4, 300), (5, 300), (6, 200), (7, 80), (8, 60))
  site = even_site(u32(each(0..6)), antennas, customers)
  expect merit_for(site) == plain_best(site)
}

// A bound that's slightly too tight serves fewer on the first five, and balances the rest worse.
test "a plain search finds nothing better where the best cut is easily pruned" {
  (seed, antennas, customers) = each(
    (65, 2, 125),
    (286, 3, 105),
    (102, 4, 162),
    (583, 5, 161),
    (574, 6, 152),
    (872, 6, 86),
    (1010, 6, 83),
    (1600, 6, 109),
    (2139, 6, 84),
  )
  site = even_site(u32(seed), antennas, customers)
  expect merit_for(site) == plain_best(site)
}

test "a plain search finds nothing better in villages, with six to eight antennas" {
  site = busy_site(u32(each(0..12)), each(6..=8), 30)
  expect merit_for(site) == plain_best(site)
}

test "a plain search finds nothing better with mounted antennas, within any limits" (
  seed: u32,
  antennas: OneToFive,
) {
  site = mounted_site(seed, antennas, 40)
  expect merit_for(site, random_limits(seed)) == plain_best(site, random_limits(seed))
}

test "a plain search finds nothing better with up to 150 customers, or up to eight mounted antennas" {
  set_time_limit(120s)
  (antennas, customers) = each((3, 150), (4, 120), (6, 50), (8, 20))
  seed = u32(each(0..6))
  site = mounted_site(seed, antennas, customers)
  expect merit_for(site, random_limits(seed)) == plain_best(site, random_limits(seed))
}

test "reordering mounted antennas changes neither the counts, the shares nor the rooms" (
  seed: u32,
  antennas: OneToEight,
) {
  site = mounted_site(seed, antennas, 30)
  var rng = random.new(seed), reordered = copy site
  rng.shuffle(edit reordered.antennas)
  expect merit_for(reordered, random_limits(seed)) == merit_for(site, random_limits(seed))
}

test "once a plan is carried out, the next serves as many and turns none" (
  seed: u32,
  antennas: OneToEight,
) {
  site = mounted_site(seed, antennas, 30)
  for rounds_aims in [false, true] {
    limits = Limits { min_room: random_limits(seed).min_room, rounds_aims }
    first = make_plan(site, limits).plan
    var done = copy site
    for index, aim in first.aims {
      if aim is some(planned) { done.antennas[index].aimed = planned.bearing }
    }

    second = merit_for(done, limits)
    expect second.served == first.served() and second.turns == 0
  }
}

// Rotating by 90° keeps positions whole, and moves due north to another part of the site.
test "rotating the whole site changes neither the number served, the shares nor the rooms" (
  seed: u32,
  antennas: OneToEight,
) {
  site = busy_site(seed, antennas, 50)
  var rotated = copy site
  for edit arc in rotated.forbidden { arc.start = (arc.start + 90_00) % 360_00 }
  for edit customer in rotated.customers {
    customer.position = Position { east: customer.position.north, north: -customer.position.east }
  }

  expect merit_for(rotated) == merit_for(site)
}

test "of two ways to pair customers, the one with more room is chosen" {
  site = site_file.parse(
    "antenna a width 180 range 9 capacity 2\nantenna b width 180 range 9 capacity 2\n"
      + "customer n 0 1\ncustomer se 1 -1\ncustomer s 0 -1\ncustomer nw -1 1"
  )
  expect duties_in(site, make_plan(site).plan)
    == [Duty { load: 2, room: 67_50 }, Duty { load: 2, room: 67_50 }]
}

test "loads are in proportion to capacities" {
  antennas = "antenna a width 90 range 999 capacity 20\nantenna b width 90 range 999 capacity 40\n"
  expect plan_for(antennas + village("n", 100, 12)).loads() == [4, 8]
}

test "one antenna that has to be full doesn't stop the others from sharing" {
  antennas = "antenna a width 90 range 999 capacity 10\nantenna b width 90 range 200 capacity 10\n"
    + "antenna c width 90 range 200 capacity 10\n"
  expect plan_for(antennas + village("n", 900, 15) + village("s", -100, 10)).loads() == [10, 5, 5]
}

test "one beam serves both sides of due north" {
  plan = plan_for(
    "antenna a width 90 range 9 capacity 9\ncustomer w -1 1\ncustomer s 0 -1\ncustomer e 1 1"
  )
  expect plan == Plan { aims: [Aim { bearing: 0, room: 0 }], served_by: [0, none, 0] }
}

test "a site with nobody to serve leaves its antennas off" {
  antenna = "antenna a width 90 range 9 capacity 9"
  expect plan_for(antenna) == Plan { aims: [none], served_by: [] }
  expect plan_for("{antenna}\nforbid 0 360\ncustomer c 1 1")
    == Plan { aims: [none], served_by: [none] }
}

test "customers in one direction can be split between antennas" {
  plan = plan_for(
    "antenna long width 10 range 9 capacity 2\nantenna short width 10 range 2 capacity 2\n"
      + "customer a 9 0\ncustomer b 1 0\ncustomer c 8 0\ncustomer d 2 0"
  )
  expect plan.served_by == [0, 1, 0, 1]
}

test "with too many antennas to try every order, a plan that can't be beaten is still certain" {
  outcome = make_plan(site_file.parse(different_antennas(30, 20) + village("n", 100, 60)))
  expect outcome.is_certainly_fullest and outcome.plan.loads() == List.filled(30, 2)
}

test "with too many antennas to try every order, a plan that fills them all is still certain" {
  count = each(9, 13)
  outcome =
    make_plan(site_file.parse(different_antennas(count, 20) + village("n", 100, 3 * count + 3)))
  expect outcome.is_certainly_fullest and outcome.plan.loads() == List.filled(count, 3)
}

test "past eight antennas, no plan in the orders that are tried serves more" {
  site = even_site(u32(each(0..10)), each(9, 10), 40)
  var search = Search.new(site)
  first_chains = search.orders(search.loosest_terms()).chains
  expect search.fullest_plan().plan.served() == plain_best_in_order(site, first_chains).served

  _ = search.fullest_in_any_order()
  last_chains = search.orders(search.loosest_terms()).chains
  expect make_plan(site).plan.served() == plain_best_in_order(site, last_chains).served
}

test "nine antennas of a few kinds serve the most in any order, and the plan is certain" {
  site = with_kinds(even_site(u32(each(0..4)), 9, 30), each(1, 3, 5))
  outcome = make_plan(site)
  expect outcome.is_certainly_fullest and outcome.plan.served() == plain_best(site).served
}

// If better orders ever reach this site's best plan, find another site that they miss.
test "a plan that another order beats isn't certain" {
  site = hamlet_site(18, 16)
  outcome = make_plan(site)
  expect outcome.plan.served() < site.customers.size and not outcome.is_certainly_fullest
}

// Each antenna reaches one more customer than the one before, so only one order serves them all.
test "nine antennas serve nine customers who each need their own" {
  places = ["-2 -7", "-15 -9", "-27 5", "13 -35", "41 -23", "0 57", "-43 51", "49 59", "86 15"]
  lines = List.filled_by(9, i => {
    "antenna a{i} width 10 range {10 * (i + 1)} capacity 1\ncustomer c{i} {places[i]}\n"
  })

  expect plan_for(lines.join("")).served_by == [0, 1, 2, 3, 4, 5, 6, 7, 8]
}

test "no antenna is switched off while it could serve someone" (seed: u32, antennas: NineToTwenty) {
  site = match seed % 4 {
    0 => hamlet_site(seed, antennas)
    1 => random_site(seed, antennas, 30)
    2 => busy_site(seed, antennas, 30)
    else => even_site(seed, antennas, 20)
  }

  expect not wastes_an_antenna(site)
}

test "among hamlets, where it's likeliest, no antenna is off while it could serve someone" {
  expect not wastes_an_antenna(hamlet_site(u32(each(0..20)), each(9, 12, 20)))
}

// No rule promises the best order, so this keeps the loss from growing where order matters most.
test "where each hamlet needs its own antenna, few are left out, and the plan says so" {
  (antennas, most_lost) = each((9, 0), (10, 0), (12, 0), (16, 5))
  var lost = 0
  for seed in 0..20 {
    site = hamlet_site(u32(seed), antennas)
    outcome = make_plan(site)
    expect outcome.is_certainly_fullest == (outcome.plan.served() == site.customers.size)
    lost += site.customers.size - outcome.plan.served()
  }

  expect lost <= most_lost
}

test "past eight mounted antennas, none is wasted within the limits" {
  seed = u32(each(0..25))
  limits = Limits { ..random_limits(seed), rounds_aims: each(false, true) }
  expect not wastes_an_antenna(mounted_site_or_hamlets(seed, each(9, 14)), limits)
}

test "at any size, a plan that turns anything serves more than one with no turns" {
  seed = u32(each(0..25))
  site = mounted_site_or_hamlets(seed, each(4, 9, 14))
  limits = random_limits(seed)
  ours = merit_for(site, limits)
  unturned = merit_for(site, Limits { ..limits, max_turns: 0 })
  expect unturned.turns == 0 and ours.served >= unturned.served
  expect ours.turns == 0 or ours.served > unturned.served
}

test "at any size, turned antennas of one kind swing the least" {
  seed = u32(each(0..12))
  site = mounted(with_kinds(even_site(seed, each(6, 10), 30), 2), seed)
  plan = make_plan(site, Limits { rounds_aims: each(false, true) }).plan
  for kind in site.antennas[..2] {
    var today = List<Int>(), planned = List<Int>()
    for index, antenna in site.antennas {
      if antenna.kind() != kind.kind() { continue }
      (from, to) = (antenna.aimed else continue, plan.aims[index]?.bearing else continue)
      if from == to { continue }
      today.push(from)
      planned.push(to)
    }

    expect total_swing(today, planned) == least_swing(today, planned)
  }
}

test "past eight antennas, just those that were knocked off their hamlets are turned back" {
  (antennas, knocked) = each((9, 0), (9, 1), (12, 2), (12, 5))
  var site = hamlet_site(u32(each(0..3)), antennas)
  for index, aim in make_plan(site).plan.aims {
    error = if index < knocked { 100_00 } else { 0 }
    site.antennas[index].aimed = aim.map(planned => (planned.bearing + error) % 360_00)
  }

  merit = merit_for(site)
  expect merit.served == site.customers.size and merit.turns == knocked
}

test "past twelve antennas, a plan that's certain serves the most within the limits" {
  set_time_limit(120s)
  var certain_with_some_left_out = 0
  for seed in u32(0)..12 {
    unmounted = with_kinds(even_site(seed, 13, 12), [1, 2, 3, 13][seed % 4])
    site = if seed % 3 == 0 { unmounted } else { mounted(unmounted, seed) }
    outcome = make_plan(site, random_limits(seed))
    if not outcome.is_certainly_fullest { continue }
    expect outcome.plan.served() == plain_best(site, random_limits(seed)).served
    if outcome.plan.served() < Ring.of(site).lap() { certain_with_some_left_out += 1 }
  }

  expect certain_with_some_left_out >= 3
}

// This gives the rules about rotations and lower limits too, since the best plan keeps them.
test "with up to twelve antennas, no plan serves more, or as many with fewer turns" {
  set_time_limit(120s)
  (antennas, seed) = (each(9..=12), u32(each(0..6)))
  site = if seed < 3 { tight_site(seed, antennas) } else { mounted_site(seed, antennas, 20) }
  expect_best_counts(site, random_limits(seed))
}

test "twelve antennas serve the most with the fewest turns, even where moving handfuls wouldn't" {
  set_time_limit(120s)
  seed = u32(each(32, 49, 52, 60, 90, 101, 107))
  expect_best_counts(tight_site(seed, 12), random_limits(seed))
}

test "whole aims serve the same groups, turn no more, and leave a kept antenna alone" (
  seed: u32,
  antennas: OneToTen,
) {
  (site, limits) = (mounted_site(seed, antennas, 14), random_limits(seed))
  exact = make_plan(site, limits).plan
  whole = make_plan(site, Limits { ..limits, rounds_aims: true }).plan
  expect whole.groups() == exact.groups() and whole.turns(site) <= exact.turns(site)
  for index, antenna in site.antennas {
    aim = exact.aims[index] else continue
    if aim.bearing == antenna.aimed {
      expect whole.aims[index] == aim
    } else if aim.room >= limits.min_room + 50 {
      server = whole.served_by[exact.served_by.find(index) else panic("it has a customer")]
      expect server is some(heir)
        and whole.aims[heir]?.bearing == (aim.bearing + 50) / 100 * 100 % 360_00
    }
  }
}

// The aims are 90.29° and 270.29°, which round to just the other side of a quarter turn.
test "equal antennas trade aims if rounding makes that a shorter swing, and not if it ties" {
  (north, south, servers) = each(("0.2", "180.2", [0, 1]), ("0", "180", [1, 0]))
  site = site_file.parse(
    "antenna a width 30 range 999 capacity 1 aimed {north}\ncustomer east 200 -1\n"
      + "antenna b width 30 range 999 capacity 1 aimed {south}\ncustomer west -200 1"
  )
  expect make_plan(site).plan.served_by == [1, 0]
  expect make_plan(site, Limits { rounds_aims: true }).plan.served_by == [servers[0], servers[1]]
}
