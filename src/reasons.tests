import ./counts { OneToFour }
import ./model { angle_of, clockwise_order, room_for, squared }
import ./planner { make_plan }
import ./samples { mounted, random_limits, random_site }
import ./site_file

fn reasons(text: Str) -> List<Reason> {
  site = site_file.parse(text)
  left_out(site, make_plan(site).plan).map(entry => entry.reason)
}

test "some customers can't be served by any plan" {
  expect reasons(
    "antenna a width 30 range 9 capacity 9\nforbid 80 100\nforbid 120\n"
      + "customer a 0 0\ncustomer b 0 10\ncustomer c 5 0\ncustomer d 5 -2"
  ) == [:at_mast, :out_of_range, :forbidden, :gap_too_narrow]
}

test "a customer can lose out to others" {
  expect reasons(
    "antenna a width 30 range 9 capacity 2\ncustomer a 0 1\ncustomer b 0 2\ncustomer c 0 3\ncustomer d 1 0"
  ) == [:full(0), :outside_beams]
}

// These are about 0.006° to either side of due east, and 0.011° to either side of due west.
test "a customer who is a hair from a forbidden direction isn't blamed on a narrow gap" {
  site = site_file.parse(
    "antenna a width 30 range 20000 capacity 9\nantenna b width 30 range 20000 capacity 9\n"
      + "forbid 90\nforbid 270\n"
      + "customer a 10000 1\ncustomer b 10000 -1\ncustomer c -10000 2\ncustomer d -10000 -2"
  )
  expect_true_reasons(site)
  expect left_out(site, make_plan(site).plan) == [
    LeftOut { customer: 0, reason: :beside_forbidden },
    LeftOut { customer: 1, reason: :beside_forbidden },
  ]
}

test "every reason is true" (seed: u32, antennas: OneToFour) {
  expect_true_reasons(random_site(seed, antennas, 14))
}

test "every reason is true where only some orders of the antennas are tried" {
  expect_true_reasons(random_site(u32(each(0..40)), 11, 40))
}

test "every reason is true with ten mounted antennas, within any limits" {
  seed = u32(each(0..20))
  expect_true_reasons(mounted(random_site(seed, 10, 30), seed), random_limits(seed))
}

test "every reason is true within any limits" (seed: u32, antennas: OneToFour) {
  expect_true_reasons(random_site(seed, antennas, 14), random_limits(seed))
  expect_true_reasons(mounted(random_site(seed, antennas, 14), seed), random_limits(seed))
}

test "every reason is true of whole aims" (seed: u32, antennas: OneToFour) {
  limits = Limits { ..random_limits(seed), rounds_aims: true }
  expect_true_reasons(random_site(seed, antennas, 14), limits)
  expect_true_reasons(mounted(random_site(seed, antennas, 14), seed), limits)
}

fn expect_true_reasons(site: Site, limits: Limits = Limits {}) {
  plan = make_plan(site, limits).plan
  for entry in left_out(site, plan, limits) {
    position = site.customers[entry.customer].position
    angle = angle_of(position)
    indexes = List.filled_by(site.antennas.size, i => Size(i))
    reaching = indexes.filter(i => squared(position) <= site.antennas[i].range.pow(2))
    facing = indexes.filter(i => turn_into_beam(site, plan, i, angle) is not none)
    able = facing.filter(i => reaching.has(i))
    spare = able.filter(i => plan.load(i) < site.antennas[i].capacity)
    well_inside = spare.filter(i => {
      turn_into_beam(site, plan, i, angle) is some(turn)
        and F64(limits.min_room) <= turn <= F64(site.antennas[i].width - limits.min_room)
    })

    expect match entry.reason {
      :at_mast => squared(position) == 0
      :out_of_range => reaching.is_empty()
      :forbidden => site.forbidden.any(arc => turn_from(arc.start, angle) <= F64(arc.span))
      :beside_forbidden => 0.0 < turn_to_forbidden(site, angle) < 1.0
      :gap_too_narrow => reaching.all(
        i => room_for(site, site.antennas[i].width, angle, angle) is none
      ) and reaching.all(i => gap_around(site, angle) < F64(site.antennas[i].width) + 1.5)
      :cut_off_from(i) => well_inside.has(i) and is_cut_off(site, plan, i, entry.customer)
      :near_edge(i) => well_inside.is_empty() and spare.first() == i
      :full(i) => able.has(i) and able.all(j => plan.load(j) == site.antennas[j].capacity)
      :beyond(i) => facing.has(i) and able.is_empty()
      :outside_beams => facing.is_empty()
    }
  }
}

fn turn_from(start: Int, angle: F64) -> F64 {
  turn = angle - F64(start.floor_mod(360_00))
  if turn < 0.0 { turn + 36_000.0 } else { turn }
}

// Returns the turn between the forbidden directions on either side of `angle`.
fn gap_around(site: Site, angle: F64) -> F64 {
  (behind, ahead) = turns_to_forbidden(site, angle)
  behind + ahead
}

fn turn_to_forbidden(site: Site, angle: F64) -> F64 {
  (behind, ahead) = turns_to_forbidden(site, angle)
  min(behind, ahead)
}

fn turns_to_forbidden(site: Site, angle: F64) -> (F64, F64) {
  var behind = F64.infinity(), ahead = F64.infinity()
  for arc in site.forbidden {
    behind = min(behind, turn_from(arc.start + arc.span, angle))
    ahead = min(ahead, 36_000.0 - turn_from(arc.start, angle))
  }

  (behind, ahead)
}

// Returns how far `angle` is from the beam's first edge, or none if it's outside the beam.
fn turn_into_beam(site: Site, plan: Plan, antenna: Size, angle: F64) -> F64? {
  width = site.antennas[antenna].width
  turn = turn_from((try plan.aims[antenna]).bearing - width / 2, angle)
  if turn <= F64(width) { turn } else { none }
}

// Says whether another antenna's customer stands between this one and the antenna's group.
fn is_cut_off(site: Site, plan: Plan, antenna: Size, customer: Size) -> Bool {
  across_beam = clockwise_order(site)
    .filter_map(
      i => (try turn_into_beam(site, plan, antenna, angle_of(site.customers[i].position)), i)
    )
    .sorted_by(((turn, _)) => turn)
    .map(((_, i)) => i)
  place = across_beam.find(customer) else return false
  member = across_beam.find_where(i => plan.served_by[i] == antenna) else return false
  across_beam[min(place, member)..max(place, member)].any(
    i => plan.served_by[i] is some(other) and other != antenna
  )
}
