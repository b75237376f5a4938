// A bound that's wrong only loses the best plan on the rare site where it prunes the best cut, so
// these tests try the bounds themselves, against every lap that they speak for.
import random
import ./counts { NineToTwelve, OneToTen, TwoToFive, TwoToSix }
import ./model { Duty, Merit, merit_of }
import ./samples { even_site, many_cuts_site, mounted, with_kinds }

// Half the time, these are stricter than the rules, as they are while a plan is being improved.
fn sample_terms(seed: u32, search: Search) -> List<Terms> {
  var rng = random.new(seed), terms = search.loosest_terms()
  if rng.below(2) == 0 { return terms }
  for edit each in terms {
    each = Terms {
      max_load: each.max_load - rng.below(each.max_load / 3 + 1),
      min_room: rng.below(5_00),
    }
  }

  terms
}

fn every_lap(sweeper: Sweeper, lap: Int) -> List<Sweep> {
  List.filled_by(
    lap,
    cut => sweeper.sweep(cut, cut + lap, 0, keeps_ties: true) else panic("nobody is needed"),
  )
}

// Returns the ranges that halving these cuts again and again leads to.
fn Cuts.and_parts(self) -> List<Cuts> {
  if @spread() == 0 { return [self] }
  [self] + @halves().flat_map(half => half.and_parts())
}

test "no lap serves more than the bound for its cuts" (seed: u32, antennas: TwoToSix) {
  site = many_cuts_site(seed, antennas)
  search = Search.new(site)
  lap = search.ring.lap()
  if lap == 0 { return }
  sweeper = search.sweeper(sample_terms(seed, search))
  served = every_lap(sweeper, lap).map(sweep => sweep.served())
  for cuts in all_cuts(lap).and_parts() {
    most = served[cuts.first..=cuts.last].max() else panic("a range has a cut")
    for needed in [most, most - 1] {
      expect served_bound(sweeper, lap, cuts, needed) is some(bound)
        and if cuts.spread() == 0 { bound == most } else { bound >= most }
    }

    if cuts.spread() == 0 { expect served_bound(sweeper, lap, cuts, most + 1) is none }
  }
}

test "no lap scores below the bound for its cuts" (seed: u32, antennas: TwoToSix) {
  site = many_cuts_site(seed, antennas)
  search = Search.new(site)
  lap = search.ring.lap()
  if lap == 0 { return }
  sweeper = search.sweeper(sample_terms(seed, search))
  scorer = Scorer.new(site.antennas, search.ring)
  laps = every_lap(sweeper, lap)
    .map(sweep => (-sweep.served(), sweeper.best_ending(sweep, scorer).score))
  for cuts in all_cuts(lap).and_parts() {
    (loss, best) = laps[cuts.first..=cuts.last].min() else panic("a range has a cut")
    expect score_bound(sweeper, scorer, lap, cuts, -loss) is some(bound)
      and if cuts.spread() == 0 { bound == best } else { bound <= best }
  }
}

test "each search finds the best of its cuts, whichever those are" (seed: u32, antennas: TwoToSix) {
  site = many_cuts_site(seed, antennas)
  search = Search.new(site)
  lap = search.ring.lap()
  if lap == 0 { return }
  sweeper = search.sweeper(sample_terms(seed, search))
  scorer = Scorer.new(site.antennas, search.ring)
  laps = every_lap(sweeper, lap)
    .map(sweep => (-sweep.served(), sweeper.best_ending(sweep, scorer).score))
  for cuts in all_cuts(lap).and_parts() {
    best = laps[cuts.first..=cuts.last].min() else panic("a range has a cut")
    most = -best.0
    expect best_cut(sweeper, lap, cuts, 0, lap) is some(cut) and laps[cut].0 == best.0
    expect best_cut(sweeper, lap, cuts, most, most) is some(cut) and laps[cut].0 == best.0
    expect best_cut(sweeper, lap, cuts, most + 1, most + 1) is none
    expect laps[fairest_cut(sweeper, scorer, lap, cuts, most)] == best
  }
}

test "the bounds hold with turns too, and no cut that's dropped was needed" (
  seed: u32,
  antennas: TwoToFive,
) {
  site = mounted(many_cuts_site(seed, antennas), seed)
  search = Search.new(site, Limits { max_turns: Int(seed / 4) % antennas })
  lap = search.ring.lap()
  if lap == 0 { return }
  sweeper = search.sweeper(sample_terms(seed, search))
  scorer = Scorer.new(site.antennas, search.ring)
  laps = every_lap(sweeper, lap)
    .map(sweep => (-sweep.served(), sweeper.best_ending(sweep, scorer).score))
  for cuts in all_cuts(lap).and_parts() {
    best = laps[cuts.first..=cuts.last].min() else panic("a range has a cut")
    most = -best.0
    expect served_bound(sweeper, lap, cuts, most) is some(bound) and bound >= most
    expect score_bound(sweeper, scorer, lap, cuts, most) is some(bound) and bound <= best.1

    live = live_cuts(sweeper, lap, cuts, most)
    for cut in cuts.first..=cuts.last {
      if laps[cut].0 == best.0 { expect live.any(each => each.first <= cut <= each.last) }
    }

    expect best_cut(sweeper, lap, cuts, most, most, live) is some(cut) and laps[cut].0 == best.0
    expect laps[fairest_cut(sweeper, scorer, lap, cuts, most, live)] == best
  }
}

// Only a ring this long leaves dead cuts inside the live ranges.
test "dropping dead cuts doesn't change the best score on a long ring" {
  seed = u32(each(0..6))
  site = mounted(even_site(seed, 3, 700), seed)
  var search = Search.new(site, Limits { max_turns: 1 })
  most = search.fullest_plan().plan.served()
  before = search.fairest_plan(most, search.loosest_terms())
  search.drop_dead_cuts(most)
  expect merit(site, search.fairest_plan(most, search.loosest_terms())) == merit(site, before)
}

fn merit(site: Site, plan: Plan) -> Merit {
  merit_of(site, List.filled_by(plan.aims.size, i => Duty {
    load: plan.load(i),
    room: plan.aims[i]?.room else 0,
  }))
}

test "no group spans all the cuts to try" (seed: u32, antennas: TwoToSix) {
  site = many_cuts_site(seed, antennas)
  search = Search.new(site)
  lap = search.ring.lap()
  choices = search.choices(sample_terms(seed, search))
  cuts = cuts_to_try(choices, lap)
  if cuts == all_cuts(lap) { return }

  // Such a group would hold the place before the first cut, and the place after the last.
  for each in choices {
    expect each.earliest_start[lap + cuts.last + 1] > lap + cuts.first - 1
  }
}

test "where orders are missing, the fullest plan is the best from any cut" (
  seed: u32,
  antennas: NineToTwelve,
) {
  site = even_site(seed, antennas, 30 + Int(seed % 31))
  search = Search.new(site)
  most = search.fullest_plan().plan.served()
  sweeper = search.sweeper(search.loosest_terms())
  lap = search.ring.lap()
  for cut in 0..lap { expect sweeper.sweep(cut, cut + lap, most + 1) is none }
}

// Tries every order, however many stages that takes.
fn Search.most_in_any_order(self) -> Int {
  choices = @choices(@loosest_terms())
  lap = @ring.lap()
  sweeper = Sweeper.new(choices, List.filled_by(choices.size, i => [Size(i)]))
  cut = best_cut(sweeper, lap, cuts_to_try(choices, lap), 0, lap) else panic("nobody is needed")
  sweeper.sweep(cut, cut + lap, 0)?.served() else panic("nobody is needed")
}

test "a total that's called certain is the most in any order" (seed: u32, kinds: OneToTen) {
  site = with_kinds(even_site(seed, 10, 20 + Int(seed % 21)), kinds)
  search = Search.new(site)
  served = search.fullest_plan().plan.served()
  if not search.may_gain_by_reordering(served) { expect served == search.most_in_any_order() }
}

// Past twelve antennas no rule says how good those orders are, so this keeps them from getting
// worse.
test "the orders that are tried lose few customers, and never without saying so" {
  set_time_limit(120s)
  (antennas, sites, most_lost) = each((9, 60, 0), (10, 60, 0), (12, 20, 0), (13, 10, 2))
  var lost = 0
  for seed in 0..sites {
    site = even_site(u32(seed), antennas, 60)
    var search = Search.new(site)
    served = if antennas <= 12 {
      search.fullest_in_any_order().plan.served()
    } else {
      found = search.fullest_plan()
      (search.fuller_by_handfuls(found) else found).plan.served()
    }

    most = search.most_in_any_order()
    expect served == most or (served < most and search.may_gain_by_reordering(served))
    lost += most - served
  }

  expect lost <= most_lost
}
