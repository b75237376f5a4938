import ./site_file

// Ann is at 315° and Bob is due north, so with no room the beam's middle can be from 330° to 345°.
fn passes(aim: Aim?, served_by: List<Size?>, more: Str = "") -> Bool {
  site = site_file.parse(
    "antenna a width 60 range 10 capacity 2\ncustomer ann -5 5\ncustomer bob 0 10\n{more}"
  )
  passes_check(site, Plan { aims: [aim], served_by })
}

const centered = Aim { bearing: 337_50, room: 7_50 }

test "the check accepts a safe plan, and one that serves nobody" {
  expect passes(centered, [0, 0], "forbid 15.01 299.99")
  expect passes(none, [none, none], "forbid 0 360")
}

test "the check refuses a customer who is outside the beam, or could be" {
  expect not passes(Aim { bearing: each(329_99, 345_01), room: 0 }, [0, 0])
  expect not passes(Aim { ..centered, room: each(7_51, 30_01) }, [0, 0])
}

test "the check refuses a customer who is out of range or at the mast" {
  expect not passes(centered, [0, none, 0], each("customer cy 0 11", "customer cy 0 0"))
}

test "the check refuses an antenna that's over its capacity" {
  expect not passes(centered, [0, 0, 0], "customer cy 0 9")
}

test "the check refuses a beam that could touch a forbidden direction" {
  expect not passes(
    centered,
    [0, 0],
    each("forbid 15", "forbid 300", "forbid 340", "forbid 200 100"),
  )
}

test "the check refuses a missing customer, and an antenna that's off or doesn't exist" {
  expect not passes(centered, [0])
  expect not passes(none, [0, none])
  expect not passes(centered, [0, 1])
}
