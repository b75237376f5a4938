import ./counts { OneToFour }
import ./planner { make_plan }
import ./samples { even_site, mounted, random_limits, random_site }
import ./site_file

fn left_out_lines(text: Str) -> Text {
  site = site_file.parse(text)
  describe(site, make_plan(site)).cut_text("Left out:\n").1 else ""
}

test "explains those who are in no beam, or in a full one" {
  expect left_out_lines(
    "antenna a width 30 range 9 capacity 2\nforbid 170\nforbid 190\ncustomer home 0 0\n"
      + "customer n1 0 1\ncustomer n2 0 2\ncustomer n3 0 3\ncustomer e 1 0\ncustomer s 0 -1"
  )
    == "  home: at the mast itself, in no direction\n"
      + "  n3: in the beam of a, which is full\n"
      + "  e: outside every beam\n"
      + "  s: no antenna in range fits between the forbidden directions on either side\n"
}

test "explains one who is beyond the only beam that faces them" {
  expect left_out_lines(
    "antenna short width 30 range 5 capacity 2\nantenna long width 30 range 9 capacity 2\n"
      + "customer n1 0 1\ncustomer n9 0 9\ncustomer s8 0 -8\ncustomer s9 0 -9"
  ) == "  n9: in the direction of short, but out of its range\n"
}

test "explains one who could only be served by interleaving two groups" {
  expect left_out_lines(
    "antenna short width 90 range 20 capacity 9\nantenna long width 10 range 200 capacity 2\n"
      + "customer near1 1 10\ncustomer near2 2 10\ncustomer far1 30 100\ncustomer far2 40 100\n"
      + "customer near3 10 10"
  ) == "  near3: in the beam of short, but cut off from its group by another\n"
}

test "explains one who is too near a forbidden direction for any beam's edge to pass between" {
  expect left_out_lines(
    "antenna a width 30 range 20000 capacity 2\nforbid 0\ncustomer w -1 10000\ncustomer e 1 10000"
  )
    == "  w: less than 0.01° from a forbidden direction\n"
      + "  e: less than 0.01° from a forbidden direction\n"
}

fn plan_lines(text: Str, limits: Limits = Limits {}) -> List<Text> {
  site = site_file.parse(text)
  describe(site, make_plan(site, limits), limits).lines().map(line => copy line)
}

test "says whether a mounted antenna is kept or turned" {
  (aimed, turns, work) = each(("90", 0, "keep as mounted"), ("360", 1, "turn from 0.00°"))
  expect plan_lines("antenna a width 30 range 9 capacity 2 aimed {aimed}\ncustomer c 1 0")[1..4]
    == [
      "Turning {turns} of 1 mounted antenna.",
      "",
      "a: aim 90.00° ± 15.00°, beam 75.00° to 105.00°, load 1 of 2, {work}",
    ]
}

test "says if one that's off is mounted too near a forbidden direction" {
  (forbid, min_room, reason) = each(
    ("forbid 15.01 344.99", 0, "no customers"),
    ("forbid 15", 0, "not clear of forbidden directions"),
    ("forbid 300 343", 1_99, "no customers"),
    ("forbid 300 343", 2_00, "not clear of forbidden directions"),
    ("forbid 180", 180_00, "not clear of forbidden directions"),
    ("", 180_00, "no customers"),
  )
  antennas = "antenna a width 30 range 9 capacity 2 aimed 0\nantenna b width 30 range 9 capacity 2"
  expect plan_lines("{antennas}\n{forbid}", Limits { min_room })[1..] == [
    "Turning 0 of 1 mounted antenna.",
    "",
    "a: switch off, {reason}",
    "",
    "b: switch off, no customers",
  ]
}

test "with --whole every new aim is whole or marked, never both, and no other line is marked" (
  seed: u32,
  antennas: OneToFour,
) {
  bare = if seed % 2 == 0 { random_site(seed, antennas, 12) } else { even_site(seed, antennas, 60) }
  site = mounted(bare, seed)
  for rounds_aims in [false, true] {
    limits = Limits { ..random_limits(seed), rounds_aims }
    for line in describe(site, make_plan(site, limits), limits).lines() {
      is_new_aim = line.contains(": aim ") and not line.contains("keep as mounted")
      if rounds_aims and is_new_aim {
        expect line.contains(".00° ±") != line.ends_with(", too tight to round")
      } else {
        expect not line.contains("too tight")
      }
    }
  }
}
