import random
import ./choices { Terms }
import ./counts { OneToSix, TwoToFour }
import ./model { Duty, merit_of }
import ./plain { plain_best_from_north }
import ./rings { Ring }
import ./samples { busy_site, even_site, mounted, often_mounted_site }
import ./site_file
import ./sites { Site }

// Going clockwise, there are two far customers, one near one who's on his own, and three near ones.
fn sweeper(chains: [List<Size>]) -> Sweeper {
  site = site_file.parse(
    "antenna short width 30 range 20 capacity 9\nantenna long width 30 range 200 capacity 9\n"
      + "customer a 1 100\ncustomer b 2 100\ncustomer c 10 0\n"
      + "customer d -1 -10\ncustomer e -2 -10\ncustomer f -3 -10"
  )
  ring = Ring.of(site)
  terms = Terms { max_load: 9, min_room: 0 }
  Sweeper.new(site.antennas.map(antenna => Choices.of(ring, antenna, terms)), chains)
}

// Tries the antennas in any order, and may turn `turns` of those that are mounted.
fn any_order_sweeper(site: Site, turns: Int) -> Sweeper {
  ring = Ring.of(site)
  var choices = List<Choices>(), kept = Map<Size, Choices>()
  for index, antenna in site.antennas {
    terms = Terms { max_load: antenna.capacity, min_room: 0 }
    choices.push(Choices.of(ring, antenna, terms))
    if antenna.aimed is some(today) { kept[index] = Choices.of(ring, antenna, terms, today) }
  }

  budget = Budget { max_turns: min(turns, kept.size), kept }
  Sweeper.new(choices, List.filled_by(site.antennas.size, i => [Size(i)]), budget)
}

// Sweeps one lap from due north, with the antennas in any order.
fn best_runs_of(site: Site) -> List<Run> {
  ring = Ring.of(site)
  any_order = any_order_sweeper(site, 0)
  sweep = any_order.sweep(0, ring.lap(), 0, keeps_ties: true) else panic("nobody is needed")
  any_order.best_ending(sweep, Scorer.new(site.antennas, ring)).runs()
}

fn best_runs(text: Str) -> List<Run> { best_runs_of(site_file.parse(text)) }

fn random_row(edit rng: random.Rng, lap: Int) -> Row {
  first = rng.below(lap + 1)
  Row { first, served: List.filled_by(1 + rng.below(lap + 1), _ => rng.below(20)).sorted() }
}

test "a sweep finds the best order, whatever it's told is needed" {
  any_order = sweeper([[0], [1]])
  sweep = any_order.sweep(0, 6, each(0..=5)) else panic("five can be served")
  expect sweep.served() == 5
  expect any_order.runs(sweep)
    == [Run { antenna: 0, start: 3, end: 6 }, Run { antenna: 1, start: 0, end: 2 }]
}

test "a sweep gives nothing if too many are needed" {
  expect sweeper([[0], [1]]).sweep(0, 6, each(6, 7)) is none
}

test "antennas in one chain keep their order" {
  expect sweeper([[0, 1]]).sweep(0, 6, 0)?.served() == 4
  expect sweeper([[1, 0]]).sweep(0, 6, 0)?.served() == 5
}

test "a stretch can pass due north" { expect sweeper([[0, 1]]).sweep(3, 9, 0)?.served() == 5 }

test "the best ending has the most even shares" {
  customers = List.filled_by(9, i => "customer c{i} {i} 100\n").join("")
  runs = best_runs(
    "antenna a width 90 range 999 capacity 10\nantenna b width 90 range 999 capacity 20\n{customers}"
  )
  expect runs.map(run => (run.antenna, run.end - run.start)).sorted() == [(0, 3), (1, 6)]
}

test "the best ending gives a spread-out group the wider beam" {
  expect best_runs(
    "antenna narrow width 30 range 9 capacity 4\nantenna wide width 90 range 9 capacity 4\n"
      + "customer a 0 4\ncustomer b 2 4\ncustomer c 0 -5"
  ) == [Run { antenna: 1, start: 0, end: 2 }, Run { antenna: 0, start: 2, end: 3 }]
}

test "the best ending can pass over customers, and leave an antenna off" {
  expect best_runs(
    "antenna a width 30 range 9 capacity 2\nantenna short width 30 range 1 capacity 2\n"
      + "customer a 0 5\ncustomer b 5 0\ncustomer c 6 0\ncustomer d 0 -5"
  ) == [Run { antenna: 0, start: 1, end: 3 }]
}

// A whole search narrows the terms first, so it seldom leaves this many ends to choose among.
test "the best ending matches a plain search where groups are long" (
  seed: u32,
  antennas: TwoToFour,
) {
  site = if seed % 2 == 0 { even_site(seed, antennas, 400) } else { busy_site(seed, antennas, 300) }
  ring = Ring.of(site)
  if ring.lap() == 0 { return }
  var duties = List.filled(antennas, Duty { load: 0, room: 0 })
  for run in best_runs_of(site) {
    antenna = site.antennas[run.antenna]
    aim = ring.best_aim(antenna.width, run.start, run.end - 1) else panic("a beam covers a run")
    for place in run.start..run.end {
      if antenna.reaches(ring.stop(place).position) { duties[run.antenna].load += 1 }
    }

    duties[run.antenna].room = aim.room
  }

  expect merit_of(site, duties) == plain_best_from_north(site)
}

test "a row is raised to the best of all the runs that end at each place" (seed: u32) {
  site = often_mounted_site(seed, 3)
  lap = Ring.of(site).lap()
  any_order = any_order_sweeper(site, 1)
  var rng = random.new(seed), gains = List.filled(2 * lap + 1, 0)
  for role in any_order.roles() {
    choices = any_order.choices_for(role)
    before = random_row(edit rng, lap)
    var row = random_row(edit rng, lap), expected = copy row.served
    for i, edit served in expected {
      end = row.first + i
      for start in max(before.first, choices.earliest_start[end])..=min(before.last(), end) {
        served = max(served, before.at(start) + choices.load(start, end))
      }
    }

    row.improve(before, choices, edit gains)
    expect row.served == expected
  }
}

// A sweep that needs nobody and keeps its ties has every place in every row.
test "the places that a sweep skips change neither its total nor its best score" (
  seed: u32,
  antennas: OneToSix,
) {
  site = often_mounted_site(seed, antennas)
  ring = Ring.of(site)
  var rng = random.new(seed)
  any_order = any_order_sweeper(site, rng.below(antennas + 1))
  start = rng.below(ring.lap() + 1)
  end = start + ring.lap()
  unskipped = any_order.sweep(start, end, 0, keeps_ties: true) else panic("nobody is needed")
  expect unskipped.rows.all(row => row.first == start and row.last() == end)
  expect any_order.sweep(start, end, unskipped.served() + 1) is none

  scorer = Scorer.new(site.antennas, ring)
  for needed in [unskipped.served(), rng.below(unskipped.served() + 1)] {
    quick = any_order.sweep(start, end, needed) else panic("that many were served")
    runs = any_order.runs(quick)
    expect runs.sum(run => any_order.choices[run.antenna].load(run.start, run.end))
      == unskipped.served()

    tied = any_order.sweep(start, end, needed, keeps_ties: true) else panic("that many were served")
    expect any_order.best_ending(tied, scorer).score
      == any_order.best_ending(unskipped, scorer).score
  }
}

test "whatever the prices, no forecast is too low, and a sweep serves as many" (
  seed: u32,
  antennas: OneToSix,
) {
  site = often_mounted_site(seed, antennas)
  lap = Ring.of(site).lap()
  var rng = random.new(seed)
  var priced = any_order_sweeper(site, rng.below(antennas + 1))
  start = rng.below(lap + 1)
  end = start + lap
  most = priced.sweep(start, end, 0)?.served() else panic("nobody is needed")
  drawn = Prices {
    antennas: site.antennas.map(_ => Price(rng.below(20 * fee))),
    turn: rng.below(5 * fee),
  }

  for prices in [drawn, priced.best_prices(start, end), priced.best_prices(0, lap)] {
    priced.prices = prices
    expect priced.forecast(start, end) is some(forecast) and forecast.most() >= most
    expect priced.sweep(start, end, most + 1) is none
    for needed in [most, rng.below(most + 1)] {
      sweep = priced.sweep(start, end, needed) else panic("that many were served")
      runs = priced.runs(sweep)
      expect runs.sum(run => priced.choices[run.antenna].load(run.start, run.end)) == most
    }
  }
}

// No plan depends on this, but the speed does.
test "the best prices forecast little more than is served" {
  var forecasts = 0, served = 0
  for seed in 0..20 {
    site = mounted(even_site(u32(seed), 6, 100), u32(seed))
    lap = Ring.of(site).lap()
    var priced = any_order_sweeper(site, 2)
    priced.prices = priced.best_prices(0, lap)
    forecasts += priced.forecast(0, lap)?.most() else panic("it has prices")
    served += priced.sweep(0, lap, 0)?.served() else panic("nobody is needed")
  }

  expect 100 * forecasts <= 101 * served
}
