import ./choices { Terms }
import ./rings { Ring }
import ./site_file

// Going clockwise, there are two far customers, one near one who's on his own, and three near ones.
fn sweeper(chains: [List<Size>]) -> Sweeper {
  site = site_file.parse(
    "antenna short width 30 range 20 capacity 9\nantenna long width 30 range 200 capacity 9\n"
      + "customer a 1 100\ncustomer b 2 100\ncustomer c 10 0\n"
      + "customer d -1 -10\ncustomer e -2 -10\ncustomer f -3 -10"
  )
  ring = Ring.of(site)
  terms = Terms { max_load: 9, min_room: 0 }
  Sweeper.new(site.antennas.map(antenna => Choices.of(ring, antenna, terms)), chains)
}

test "a sweep finds the best order, whatever it's told is needed" {
  any_order = sweeper([[0], [1]])
  sweep = any_order.sweep(0, 6, each(0..=5)) else panic("five can be served")
  expect sweep.served() == 5
  expect any_order.runs(sweep)
    == [Run { antenna: 0, start: 3, end: 6 }, Run { antenna: 1, start: 0, end: 2 }]
}

test "a sweep gives nothing if too many are needed" {
  expect sweeper([[0], [1]]).sweep(0, 6, each(6, 7)) is none
}

test "antennas in one chain keep their order" {
  expect sweeper([[0, 1]]).sweep(0, 6, 0)?.served() == 4
  expect sweeper([[1, 0]]).sweep(0, 6, 0)?.served() == 5
}

test "a stretch can pass due north" { expect sweeper([[0, 1]]).sweep(3, 9, 0)?.served() == 5 }
