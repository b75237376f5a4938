import ./model { Duty, every_plan, random_site }
import ./plans { Aim }
import ./site_file

fn plan_for(text: Str) -> Plan { make_plan(site_file.parse(text)).plan }

fn Plan.duties(self) -> List<Duty> {
  List.filled_by(@aims.size, i => Duty { load: @load(i), room: @aims[i]?.room else 0 })
}

fn total(duties: [Duty]) -> Int { duties.sum(duty => duty.load) }

type AntennaCount = Int where 1 <= it <= 3

test "no choice of consecutive groups is better" (seed: u32, antennas: AntennaCount) {
  expect_best(random_site(seed, antennas, 6))
}

test "nor is any with four antennas" { expect_best(random_site(u32(each(0..60)), 4, 6)) }

fn expect_best(site: Site) {
  ours = make_plan(site).plan.duties()
  plans = every_plan(site)
  expect plans.has(ours)
  expect plans.all(other => total(other) <= total(ours))
  for other in plans {
    if total(other) == total(ours) { expect not is_better_balanced(site, other, ours) }
    expect not has_more_room(other, ours)
  }
}

// Says whether `other` relieves some antenna, and only by loading ones that stay less busy.
fn is_better_balanced(site: Site, other: [Duty], ours: [Duty]) -> Bool {
  indexes = List.filled_by(ours.size, i => i)
  indexes.any(
    i => other[i].load < ours[i].load and indexes.all(j => {
      other[j].load <= ours[j].load
        or other[j].load * site.antennas[i].capacity < ours[i].load * site.antennas[j].capacity
    })
  )
}

// Says whether `other` has the same loads and gives some antenna more room, while any that it takes
// room from still have more than that one had.
fn has_more_room(other: [Duty], ours: [Duty]) -> Bool {
  indexes = List.filled_by(ours.size, i => i)
  indexes.all(i => other[i].load == ours[i].load) and indexes.any(i => {
    other[i].room > ours[i].room
      and indexes.all(j => other[j].room >= ours[j].room or other[j].room > ours[i].room)
  })
}

test "of two ways to pair customers, the one with more room is chosen" {
  plan = plan_for(
    "antenna a width 180 range 9 capacity 2\nantenna b width 180 range 9 capacity 2\n"
      + "customer n 0 1\ncustomer se 1 -1\ncustomer s 0 -1\ncustomer nw -1 1"
  )
  expect plan.duties() == [Duty { load: 2, room: 67_50 }, Duty { load: 2, room: 67_50 }]
}

fn village(name: Str, north: Int, size: Int) -> Text {
  List.filled_by(size, i => "customer {name}{i} {i} {north}\n").join("")
}

fn Plan.loads(self) -> List<Int> { @duties().map(duty => duty.load) }

test "loads are in proportion to capacities" {
  antennas = "antenna a width 90 range 999 capacity 20\nantenna b width 90 range 999 capacity 40\n"
  expect plan_for(antennas + village("n", 100, 12)).loads() == [4, 8]
}

test "one antenna that has to be full doesn't stop the others from sharing" {
  antennas = "antenna a width 90 range 999 capacity 10\nantenna b width 90 range 200 capacity 10\n"
    + "antenna c width 90 range 200 capacity 10\n"
  expect plan_for(antennas + village("n", 900, 15) + village("s", -100, 10)).loads() == [10, 5, 5]
}

test "one beam serves both sides of due north" {
  plan = plan_for(
    "antenna a width 90 range 9 capacity 9\ncustomer w -1 1\ncustomer s 0 -1\ncustomer e 1 1"
  )
  expect plan == Plan { aims: [Aim { bearing: 0, room: 0 }], served_by: [0, none, 0] }
}

test "a site with nobody to serve leaves its antennas off" {
  antenna = "antenna a width 90 range 9 capacity 9"
  expect plan_for(antenna) == Plan { aims: [none], served_by: [] }
  expect plan_for("{antenna}\nforbid 0 360\ncustomer c 1 1")
    == Plan { aims: [none], served_by: [none] }
}

test "customers in one direction can be split between antennas" {
  plan = plan_for(
    "antenna long width 10 range 9 capacity 2\nantenna short width 10 range 2 capacity 2\n"
      + "customer a 9 0\ncustomer b 1 0\ncustomer c 8 0\ncustomer d 2 0"
  )
  expect plan.served_by == [0, 1, 0, 1]
}

// Each antenna has its own range, so no two are alike.
fn different_antennas(count: Int, width: Int) -> Text {
  List.filled_by(count, i => "antenna a{i} width {width} range {900 + i} capacity 3\n").join("")
}

test "with too many antennas to try every order, a plan that can't be beaten is still certain" {
  outcome = make_plan(site_file.parse(different_antennas(30, 20) + village("n", 100, 60)))
  expect outcome.is_certainly_fullest and outcome.plan.loads() == List.filled(30, 2)
}
