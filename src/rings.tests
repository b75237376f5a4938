import ./site_file

fn ring_of(lines: Str) -> Ring {
  Ring.of(site_file.parse("antenna a width 90 range 10 capacity 9\n{lines}"))
}

fn Ring.customers(self) -> List<Size> { @stops.map(stop => stop.customer) }

const either_side_of_north = "customer northeast 1 1\ncustomer northwest -1 1"

test "customers are in clockwise order, and the nearest comes first in one direction" {
  ring = ring_of("customer a -1 5\ncustomer b 4 4\ncustomer c 0 -1\ncustomer d 1 1\ncustomer e 0 9")
  expect ring.customers() == [4, 3, 1, 2, 0]
}

test "a customer whom no antenna suits is left out" {
  lines = "customer mast 0 0\ncustomer far 0 11\ncustomer forbidden 1 0\ncustomer hemmed_in 1 -1\n"
    + "customer fine -1 0\nforbid 90\nforbid 180"
  expect ring_of(lines).customers() == [4]
}

test "a run can pass due north" {
  ring = ring_of(either_side_of_north)
  expect ring.best_aim(100_00, 1, 2) == Aim { bearing: 0, room: 5_00 }
  expect ring.best_aim(90_00, 1, 2) == Aim { bearing: 0, room: 0 }
  expect ring.best_aim(89_90, 1, 2) is none
}

test "a run is no longer than a lap, however wide the beam" {
  ring = ring_of(either_side_of_north)
  expect ring.best_aim(359_90, 0, 1) == Aim { bearing: 180_00, room: 44_95 }
  expect ring.best_aim(359_90, 0, 2) is none
}

test "a forbidden direction pushes the aim away, and takes some of its room" {
  expect ring_of("{either_side_of_north}\nforbid 47.01").best_aim(100_00, 1, 2)
    == Aim { bearing: 356_00, room: 1_00 }
  expect ring_of("{either_side_of_north}\nforbid 300 312.99").best_aim(100_00, 1, 2)
    == Aim { bearing: 4_00, room: 1_00 }
  expect ring_of("{either_side_of_north}\nforbid 0").best_aim(100_00, 1, 2) is none
}

test "a kept beam's room is up to its nearest customer or forbidden direction, on either side" {
  ring = ring_of("{either_side_of_north}\nforbid 54.01")
  (bearing, room) = each((355_00, 0), (357_00, 2_00), (1_00, 3_00), (4_00, 0))
  expect ring.best_aim(100_00, 1, 2, bearing) == Aim { bearing, room }
  expect ring.best_aim(100_00, 1, 2, each(354_99, 4_01, 180_00)) is none
}

test "a run can't cross the gap behind a kept beam, though the beam holds both its ends" {
  ring = ring_of(either_side_of_north)
  expect ring.best_aim(359_90, 1, 2, 180_00) is none
  expect ring.best_aim(359_90, 0, 1, 180_00) == Aim { bearing: 180_00, room: 44_95 }
}
