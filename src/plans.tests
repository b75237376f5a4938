import ./site_file

// Ann is at 315° and Bob is due north, so with no room the beam's middle can be from 330° to 345°.
fn passes(aim: Aim?, served_by: List<Size?>, more: Str = "") -> Bool {
  site = site_file.parse(
    "antenna a width 60 range 10 capacity 2\ncustomer ann -5 5\ncustomer bob 0 10\n{more}"
  )
  passes_check(site, Plan { aims: [aim], served_by })
}

const centered = Aim { bearing: 337_50, room: 7_50 }

test "the check accepts a safe plan, and one that serves nobody" {
  expect passes(centered, [0, 0], "forbid 15.01 299.99")
  expect passes(none, [none, none], "forbid 0 360")
}

test "the check refuses a customer who is outside the beam, or could be" {
  expect not passes(Aim { bearing: each(329_99, 345_01), room: 0 }, [0, 0])
  expect not passes(Aim { ..centered, room: each(7_51, 30_01) }, [0, 0])
}

test "the check refuses a customer who is out of range or at the mast" {
  expect not passes(centered, [0, none, 0], each("customer cy 0 11", "customer cy 0 0"))
}

test "the check refuses an antenna that's over its capacity" {
  expect not passes(centered, [0, 0, 0], "customer cy 0 9")
}

test "the check refuses a beam that could touch a forbidden direction" {
  expect not passes(
    centered,
    [0, 0],
    each("forbid 15", "forbid 300", "forbid 340", "forbid 200 100"),
  )
}

test "the check refuses a missing customer, and an antenna that's off or doesn't exist" {
  expect not passes(centered, [0])
  expect not passes(none, [0, none])
  expect not passes(centered, [0, 1])
}

// Two antennas with the same beam, from 90° before `middle` to 90° after. Only the second one
// reaches past 20.
fn passes_with_two(middle: Tick, positions: [Str], served_by: List<Size?>) -> Bool {
  site = site_file.parse(
    "antenna short width 180 range 20 capacity 9\nantenna long width 180 range 99 capacity 9\n"
      + List.filled_by(positions.size, i => "customer c{i} {positions[i]}\n").join("")
  )
  aim = Aim { bearing: middle, room: 0 }
  passes_check(site, Plan { aims: [aim, aim], served_by })
}

test "the check refuses a group that's split by another's customer, or skips one in range" {
  // The middle customer is due east, due south, just before due north, on it, and just after it.
  (middle, positions) = each(
    (90_00, ["9 9", "9 0", "9 -9"]),
    (180_00, ["9 -9", "0 -9", "-9 -9"]),
    (0, ["-9 9", "-1 9", "9 9"]),
    (0, ["-9 9", "0 9", "9 9"]),
    (0, ["-9 9", "1 9", "9 9"]),
  )
  expect not passes_with_two(middle, positions, [0, 1, 0])
  expect not passes_with_two(middle, positions, [0, none, 0])
  expect passes_with_two(middle, positions, [0, 0, 1])
  expect passes_with_two(middle, positions, [none, 0, 0])
}

test "a customer who is out of range only breaks a group if another antenna serves them" {
  expect passes_with_two(0, ["-9 9", "0 21", "9 9"], [0, none, 0])
  expect not passes_with_two(0, ["-9 9", "0 21", "9 9"], [0, 1, 0])
  expect not passes_with_two(0, ["-9 9", "0 20", "9 9"], [0, none, 0])
}

test "a customer behind the beam, or at the mast, doesn't break a group across due north" {
  expect passes_with_two(0, ["-9 9", each("0 -9", "0 0"), "9 9"], [0, none, 0])
}

test "in one direction, a group is consecutive by distance, and then as in the file" {
  expect passes_with_two(0, ["0 1", "0 3", "0 2"], [0, 1, 0])
  expect not passes_with_two(0, ["0 1", "0 3", "0 2"], [0, 0, 1])
  expect passes_with_two(0, ["0 1", "0 1", "0 1"], [0, 0, 1])
  expect not passes_with_two(0, ["0 1", "0 1", "0 1"], [0, 1, 0])
}

test "the check of the limits refuses an antenna that's on with too little room" {
  site = mounted_at(["", ""])
  plan = Plan { aims: [none, centered], served_by: [] }
  expect passes_limits_check(site, Limits { min_room: 7_50 }, plan)
  expect not passes_limits_check(site, Limits { min_room: 7_51 }, plan)
}

fn mounted_at(endings: [Str]) -> Site {
  lines = List.filled_by(endings.size, i => "antenna a{i} width 9 range 9 capacity 9 {endings[i]}")
  site_file.parse(lines.join("\n"))
}

test "the limits count a turn of a hundredth, but not an antenna that's kept, off or not mounted" {
  site = mounted_at(["aimed 337.49", "aimed 337.5", "aimed 90", ""])
  plan = Plan { aims: [centered, centered, none, centered], served_by: [] }
  expect passes_limits_check(site, Limits { max_turns: 1 }, plan)
  expect not passes_limits_check(site, Limits { max_turns: 0 }, plan)
}
