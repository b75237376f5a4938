import ./site_file

// The customers are at 0°, 45°, 90° and 315°, and only the second antenna reaches the one at 45°.
fn choices(antenna: Size, terms: Terms) -> Choices {
  site = site_file.parse(
    "antenna short width 90 range 5 capacity 9\nantenna long width 90 range 50 capacity 9\n"
      + "customer a 0 1\ncustomer b 9 9\ncustomer c 1 0\ncustomer d -1 1"
  )
  Choices.of(Ring.of(site), site.antennas[antenna], terms)
}

test "a run is limited by the beam's width" {
  long = choices(1, Terms { max_load: 9, min_room: 0 })
  expect long.earliest_start == [0, 0, 0, 0, 3, 3, 3, 4, 7]
  expect long.latest_end == [3, 3, 3, 6, 7, 7, 7, 8, 8]
  expect long.largest_load == 3
}

test "a run is limited by the load, which counts only those in range" {
  expect choices(1, Terms { max_load: 2, min_room: 0 }).earliest_start[3] == 1
  short = choices(0, Terms { max_load: 2, min_room: 0 })
  expect short.earliest_start[3] == 0 and short.load(0, 3) == 2
}

test "a run is limited by the room that's asked for" {
  expect choices(1, Terms { max_load: 9, min_room: 22_50 }).largest_load == 2
  expect choices(1, Terms { max_load: 9, min_room: 22_51 }).largest_load == 1
  expect choices(1, Terms { max_load: 9, min_room: 45_01 }).largest_load == 0
}
