import random
import ./counts { NineToTwelve, OneToTen, TwoToSix }
import ./merits { merit_in }
import ./samples { even_site, many_cuts_site, mounted, with_kinds }
import ./scores { Score }

// Half the time, these are stricter than the rules, as they are while a plan is being improved.
fn sample_terms(seed: u32, search: Search) -> List<Terms> {
  var rng = random.new(seed), terms = search.loosest_terms()
  if rng.below(2) == 0 { return terms }
  for edit each in terms {
    each = Terms {
      max_load: each.max_load - rng.below(each.max_load / 3 + 1),
      min_room: rng.below(5_00),
    }
  }

  terms
}

// A bound that's wrong only loses the best plan on the rare site where it prunes the best cut, so
// the bounds themselves are tested, against every lap that they speak for. A trial is a sweeper on
// drawn terms. For every cut, it has the number that a lap serves and its best score.
pub data Trial { site: Site, ring: Ring, sweeper: Sweeper, served: List<Int>, scores: List<Score> }

// Returns none if there's nobody to serve.
pub fn trial_of(site: Site, seed: u32, limits: Limits = Limits {}) -> Trial? {
  search = Search.new(site, limits)
  lap = search.ring.lap()
  if lap == 0 { return none }
  sweeper = search.sweeper(sample_terms(seed, search))
  scorer = Scorer.new(site.antennas, search.ring)
  var served = List<Int>(), scores = List<Score>()
  for cut in 0..lap {
    sweep = sweeper.sweep(cut, cut + lap, 0, keeps_ties: true) else panic("nobody is needed")
    served.push(sweep.served())
    scores.push(sweeper.best_ending(sweep, scorer).score)
  }

  Trial { site, ring: search.ring, sweeper, served, scores }
}

pub fn trial_with_turns(seed: u32, antennas: Int) -> Trial? {
  site = mounted(many_cuts_site(seed, antennas), seed)
  trial_of(site, seed, Limits { max_turns: Int(seed / 4) % antennas })
}

pub fn Trial.scorer(self) -> Scorer { Scorer.new(@site.antennas, @ring) }

// Returns each range that halving all the cuts again and again leads to, with the most that a lap
// from it serves, and the best score among the laps that do.
pub fn Trial.ranges(self) -> List<(Cuts, Int, Score)> {
  laps = List.filled_by(@ring.lap(), cut => (-@served[cut], @scores[cut]))
  all_cuts(@ring.lap()).and_parts().map(cuts => {
    (loss, best) = laps[cuts.first..=cuts.last].min() else panic("a range has a cut")
    (cuts, -loss, best)
  })
}

fn Cuts.and_parts(self) -> List<Cuts> {
  if @spread() == 0 { return [self] }
  [self] + @halves().flat_map(half => half.and_parts())
}

// Tries every order, however many stages that takes.
fn Search.most_in_any_order(self) -> Int {
  choices = @choices(@loosest_terms())
  lap = @ring.lap()
  sweeper = Sweeper.new(choices, List.filled_by(choices.size, i => [Size(i)]))
  cut = fullest_cut(sweeper, lap, [cuts_to_try(choices, lap)], 0, lap)
    else panic("nobody is needed")
  sweeper.sweep(cut, cut + lap, 0)?.served() else panic("nobody is needed")
}

// Only a ring this long leaves dead cuts inside the live ranges.
test "dropping dead cuts doesn't change the best score on a long ring" {
  seed = u32(each(0..6))
  site = mounted(even_site(seed, 3, 700), seed)
  var search = Search.new(site, Limits { max_turns: 1 })
  most = search.fullest_plan().plan.served()
  before = search.fairest_plan(most, search.loosest_terms())
  search.drop_dead_cuts(most)
  after = search.fairest_plan(most, search.loosest_terms())
  expect merit_in(site, after) == merit_in(site, before)
}

test "no group spans all the cuts to try" (seed: u32, antennas: TwoToSix) {
  site = many_cuts_site(seed, antennas)
  search = Search.new(site)
  lap = search.ring.lap()
  choices = search.choices(sample_terms(seed, search))
  cuts = cuts_to_try(choices, lap)
  if cuts == all_cuts(lap) { return }

  // Such a group would hold the place before the first cut, and the place after the last.
  for each in choices {
    expect each.earliest_start[lap + cuts.last + 1] > lap + cuts.first - 1
  }
}

test "where orders are missing, the fullest plan is the best from any cut" (
  seed: u32,
  antennas: NineToTwelve,
) {
  site = even_site(seed, antennas, 30 + Int(seed % 31))
  search = Search.new(site)
  most = search.fullest_plan().plan.served()
  sweeper = search.sweeper(search.loosest_terms())
  lap = search.ring.lap()
  for cut in 0..lap { expect sweeper.sweep(cut, cut + lap, most + 1) is none }
}

test "where reordering is said to gain nothing, the total is the most in any order" (
  seed: u32,
  kinds: OneToTen,
) {
  site = with_kinds(even_site(seed, 10, 20 + Int(seed % 21)), kinds)
  search = Search.new(site)
  served = search.fullest_plan().plan.served()
  if not search.may_gain_by_reordering(served) { expect served == search.most_in_any_order() }
}

// Past twelve antennas no rule says how good those orders are, so this keeps them from getting
// worse.
test "the orders that are tried lose few customers, and never without saying so" {
  set_time_limit(120s)
  (antennas, sites, most_lost) = each((9, 60, 0), (10, 60, 0), (12, 20, 0), (13, 10, 2))
  var lost = 0
  for seed in 0..sites {
    site = even_site(u32(seed), antennas, 60)
    var search = Search.new(site)
    served = if antennas <= 12 {
      search.fullest_in_any_order().plan.served()
    } else {
      found = search.fullest_plan()
      (search.fuller_by_handfuls(found) else found).plan.served()
    }

    most = search.most_in_any_order()
    expect served == most or (served < most and search.may_gain_by_reordering(served))
    lost += most - served
  }

  expect lost <= most_lost
}
