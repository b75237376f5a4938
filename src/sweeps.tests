import ./choices { Terms }
import ./rings { Ring }
import ./site_file

// Going clockwise, there are two far customers, one near one who's on his own, and three near ones.
fn sweeper(chains: [List<Size>]) -> Sweeper {
  site = site_file.parse(
    "antenna short width 30 range 20 capacity 9\nantenna long width 30 range 200 capacity 9\n"
      + "customer a 1 100\ncustomer b 2 100\ncustomer c 10 0\n"
      + "customer d -1 -10\ncustomer e -2 -10\ncustomer f -3 -10"
  )
  ring = Ring.of(site)
  terms = Terms { max_load: 9, min_room: 0 }
  Sweeper.new(site.antennas.map(antenna => Choices.of(ring, antenna, terms)), chains)
}

test "a sweep finds the best order, whatever it's told is needed" {
  any_order = sweeper([[0], [1]])
  sweep = any_order.sweep(0, 6, each(0..=5)) else panic("five can be served")
  expect sweep.served() == 5
  expect any_order.runs(sweep)
    == [Run { antenna: 0, start: 3, end: 6 }, Run { antenna: 1, start: 0, end: 2 }]
}

test "a sweep gives nothing if too many are needed" {
  expect sweeper([[0], [1]]).sweep(0, 6, each(6, 7)) is none
}

test "antennas in one chain keep their order" {
  expect sweeper([[0, 1]]).sweep(0, 6, 0)?.served() == 4
  expect sweeper([[1, 0]]).sweep(0, 6, 0)?.served() == 5
}

test "a stretch can pass due north" { expect sweeper([[0, 1]]).sweep(3, 9, 0)?.served() == 5 }

// Sweeps one lap from due north, with the antennas in any order.
fn best_runs(text: Str) -> List<Run> {
  site = site_file.parse(text)
  ring = Ring.of(site)
  choices = site.antennas.map(antenna => {
    Choices.of(ring, antenna, Terms { max_load: antenna.capacity, min_room: 0 })
  })

  any_order = Sweeper.new(choices, List.filled_by(choices.size, i => [Size(i)]))
  sweep = any_order.sweep(0, ring.lap(), 0) else panic("nobody is needed")
  any_order.best_ending(sweep, Scorer.new(site.antennas, ring)).runs()
}

test "the best ending has the most even shares" {
  customers = List.filled_by(9, i => "customer c{i} {i} 100\n").join("")
  runs = best_runs(
    "antenna a width 90 range 999 capacity 10\nantenna b width 90 range 999 capacity 20\n{customers}"
  )
  expect runs.map(run => (run.antenna, run.end - run.start)).sorted() == [(0, 3), (1, 6)]
}

test "the best ending gives a spread-out group the wider beam" {
  expect best_runs(
    "antenna narrow width 30 range 9 capacity 4\nantenna wide width 90 range 9 capacity 4\n"
      + "customer a 0 4\ncustomer b 2 4\ncustomer c 0 -5"
  ) == [Run { antenna: 1, start: 0, end: 2 }, Run { antenna: 0, start: 2, end: 3 }]
}

test "the best ending can pass over customers, and leave an antenna off" {
  expect best_runs(
    "antenna a width 30 range 9 capacity 2\nantenna short width 30 range 1 capacity 2\n"
      + "customer a 0 5\ncustomer b 5 0\ncustomer c 6 0\ncustomer d 0 -5"
  ) == [Run { antenna: 0, start: 1, end: 3 }]
}
