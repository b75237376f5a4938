import ./planner { make_plan }
import ./plans { Limits }
import ./site_file

fn whole_aim(lines: Str, min_room: Angle = 0) -> Aim? {
  make_plan(site_file.parse(lines), Limits { min_room, rounds_aims: true }).plan.aims[0]
}

// The best aim for these two is 22.50°.
fn pair_with(width: Str) -> Text {
  "antenna a width {width} range 9 capacity 2\ncustomer n 0 1\ncustomer ne 1 1"
}

test "an aim isn't rounded if that would lose a customer" {
  expect whole_aim(pair_with("46")) == Aim { bearing: 23_00, room: 0 }
  expect whole_aim(pair_with("45.9")) == Aim { bearing: 22_50, room: 45 }
}

test "an aim isn't rounded if that would leave less room than was asked for" {
  expect whole_aim(pair_with("50"), 2_00) == Aim { bearing: 23_00, room: 2_00 }
  expect whole_aim(pair_with("50"), 2_01) == Aim { bearing: 22_50, room: 2_50 }
}

test "an aim isn't rounded if that would touch a forbidden direction" {
  expect whole_aim("{pair_with("60")}\nforbid 352\nforbid 53") == Aim { bearing: 22_50, room: 49 }
}

test "half a degree goes back if only that way is clear" {
  expect whole_aim("{pair_with("60")}\nforbid 351.99\nforbid 53") == Aim { bearing: 22_00, room: 0 }
}

// The customers are at 0°, 0.57° and 180°, and the gap behind the beam is 0.1° wide.
test "the gap behind a beam may jump over a customer, unless that splits the group" {
  lines = "antenna a width 359.9 range 999 capacity 9\ncustomer n 0 1\ncustomer next 1 100\n"
  site = site_file.parse("{lines}customer s 0 -1")
  plan = Plan { aims: [Aim { bearing: 179_70, room: 25 }], served_by: [0, 0, 0] }
  expect aim_at(site, plan, 0, 180_30) == Aim { bearing: 180_30, room: 22 }
  expect aim_at(site, Plan { ..plan, served_by: [0, 0, none] }, 0, 180_30) is none
}
