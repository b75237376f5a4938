// Finds the groups that serve the most customers around the whole ring. A ring has no start, so
// this looks for the best place to cut it, and sweeps one lap from there.
part reordering

import ./choices { Choices, Terms }
import ./orders { Orders, handfuls }
import ./plans { Aim, Limits, Plan }
import ./rings { Ring }
import ./scores { Score, Scorer, max_antennas }
import ./sites { Site }
import ./sweeps { Budget, Run, Sweep, Sweeper }

pub type Search {
  site: read Site,
  ring: Ring,
  pub readonly limits: Limits,
  starts: List<Int>,  // Sorting the antennas by these gives an order that's always tried.
  // The only cuts that are worth trying, in order, or empty if that isn't known.
  live: List<Cuts> = [],
}

pub fn Search.new(site: Site, limits: Limits = Limits {}) -> Search {
  // Mounted antennas are likely to be in a good order already.
  starts = site.antennas.map(antenna => Int(antenna.aimed else 0))
  Search { site, ring: Ring.of(site), limits, starts }
}

// No plan from this search turns more antennas.
pub fn Search.max_turns(self) -> Size {
  if @limits.max_turns is some(turns) { min(turns, @site.mounted()) } else { @site.mounted() }
}

pub fn Search.allow_turns(edit self, turns: Size) { @limits.max_turns = turns }

fn Search.keeps_some(self) -> Bool { @max_turns() < @site.mounted() }

pub fn Search.orders(self, terms: [Terms]) -> Orders {
  var orders = Orders.of(@site.antennas, terms, @keeps_some())
  for edit chain in orders.chains { chain.sort_by(antenna => @starts[antenna]) }
  orders
}

// Returns the terms that ask for nothing more than the rules and the limits do.
pub fn Search.loosest_terms(self) -> List<Terms> {
  @site.antennas.map(antenna => Terms {
    max_load: min(antenna.capacity, @ring.lap()),
    min_room: @limits.min_room,
  })
}

// A plan, and the cut that its lap begins at.
pub data Found { plan: Plan, cut: Int }

pub fn Search.fullest_plan(self) -> Found {
  terms = @loosest_terms()
  @best_plan(terms, @orders(terms), 0, @ring.lap()) else panic("serving nobody is always possible")
}

// Returns a plan that meets stricter terms and still serves `most`, as the fullest plan does.
pub fn Search.plan_serving(self, most: Int, terms: [Terms]) -> Found? {
  @best_plan(terms, @orders(terms), most, most)
}

// Does the same for one cut alone, which takes just one sweep.
pub fn Search.plan_from(self, cut: Int, most: Int, terms: [Terms]) -> Plan? {
  sweeper = @sweeper(terms)
  @plan_of(sweeper.runs(try sweeper.sweep(cut, cut + @ring.lap(), most)))
}

// Sets aside the cuts from which no lap serves `most`, so that the searches with stricter terms
// needn't each rule them out again. The turns that are allowed mustn't grow after this.
pub fn Search.drop_dead_cuts(edit self, most: Int) {
  terms = @loosest_terms()
  (sweeper, cuts) = @sweeper_for_cuts(terms, @orders(terms))
  @live = live_cuts(sweeper, @ring.lap(), cuts, most)
}

fn Search.cuts(self, choices: [Choices], orders: Orders) -> Cuts {
  if not @live.is_empty() {
    return Cuts { first: @live[0].first, last: @live[@live.size - 1].last }
  }

  // Moving a plan's cut changes which antenna is first, so if orders are missing, every cut counts.
  if orders.has_every_order { cuts_to_try(choices, @ring.lap()) } else { all_cuts(@ring.lap()) }
}

// Returns the cuts to try, and a sweeper that's ready for them.
fn Search.sweeper_for_cuts(self, terms: [Terms], orders: Orders) -> (Sweeper, Cuts) {
  choices = @choices(terms)
  cuts = @cuts(choices, orders)
  var sweeper = Sweeper.new(choices, orders.chains, @budget(terms))

  // A few cuts take too few sweeps to repay the search for prices.
  if cuts.spread() > 10 { sweeper.set_prices(cuts.first, cuts.first + @ring.lap()) }
  (sweeper, cuts)
}

// Returns the plan that serves the most on these terms and in these orders, or none if that's fewer
// than `needed`. No plan serves more than `ceiling`.
fn Search.best_plan(self, terms: [Terms], orders: Orders, needed: Int, ceiling: Int) -> Found? {
  (sweeper, cuts) = @sweeper_for_cuts(terms, orders)
  cut = try best_cut(sweeper, @ring.lap(), cuts, needed, ceiling, @live)
  sweep = sweeper.sweep(cut, cut + @ring.lap(), needed) else panic("this cut was swept before")
  Found { plan: @plan_of(sweeper.runs(sweep)), cut }
}

// Returns the plan with the best score, among those that meet the terms and serve `most`.
pub fn Search.fairest_plan(self, most: Int, terms: [Terms]) -> Plan {
  choices = @choices(terms)
  orders = @orders(terms)
  cuts = @cuts(choices, orders)
  sweeper = Sweeper.new(choices, orders.chains, @budget(terms))
  scorer = Scorer.new(@site.antennas, @ring)
  cut = fairest_cut(sweeper, scorer, @ring.lap(), cuts, most, @live)
  sweep = sweeper.sweep(cut, cut + @ring.lap(), most, keeps_ties: true)
    else panic("this cut was swept before")
  @plan_of(sweeper.best_ending(sweep, scorer).runs())
}

fn Search.choices(self, terms: [Terms]) -> List<Choices> {
  List.filled_by(terms.size, i => Choices.of(@ring, @site.antennas[i], terms[i]))
}

fn Search.budget(self, terms: [Terms]) -> Budget {
  if not @keeps_some() { return Budget {} }
  var kept = Map<Size, Choices>()
  for index, antenna in @site.antennas {
    if antenna.aimed is some(today) {
      kept[index] = Choices.of(@ring, antenna, terms[index], today)
    }
  }

  Budget { max_turns: @max_turns(), kept }
}

fn Search.sweeper(self, terms: [Terms]) -> Sweeper {
  Sweeper.new(@choices(terms), @orders(terms).chains, @budget(terms))
}

// The places from `first` through `last`, each of which is a cut just before that place.
type Cuts { first: Int, last: Int }

fn Cuts.halves(self) -> [Cuts; 2] {
  middle = (@first + @last) / 2
  [Cuts { first: @first, last: middle }, Cuts { first: middle + 1, last: @last }]
}

fn Cuts.spread(self) -> Int { @last - @first }

// Returns the smallest range that has all the live ones among these cuts, or none if there are
// none.
fn Cuts.trimmed(self, live: [Cuts]) -> Cuts? {
  if live.is_empty() { return self }
  first = max(@first, (try live.first_where(each => each.last >= @first)).first)
  last = min(@last, (try live.last_where(each => each.first <= @last)).last)
  if first <= last { Cuts { first, last } } else { none }
}

// Returns a stretch that contains the laps from all these cuts. None of them serves more.
fn Cuts.outer(self, lap: Int) -> (Int, Int) { (@first, @last + lap) }

// Returns the stretch that all their laps share. A lap has only `spread` more places to serve.
fn Cuts.inner(self, lap: Int) -> (Int, Int) { (@last, @first + lap) }

fn all_cuts(lap: Int) -> Cuts { Cuts { first: 0, last: max(lap - 1, 0) } }

// Returns a range of cuts such that every plan leaves one of them between its groups. Any place
// gives such a range, since a group that holds the place starts no earlier than the longest run
// through it. The shortest range is often one cut, as it is beside a forbidden direction.
fn cuts_to_try(choices: [Choices], lap: Int) -> Cuts {
  var shortest = all_cuts(lap)
  for last in 0..lap {
    var first = last
    for each in choices {
      first = min(first, each.earliest_start[lap + last + 1] - lap)
    }

    if first >= 0 and last - first < shortest.spread() { shortest = Cuts { first, last } }
  }

  shortest
}

// Returns ranges that have every one of these cuts from which a lap serves `most`. It stops short
// of single cuts, which would take too long where they all do.
fn live_cuts(sweeper: Sweeper, lap: Int, cuts: Cuts, most: Int) -> List<Cuts> {
  if served_bound(sweeper, lap, cuts, most) is none { return [] }
  if cuts.spread() <= lap / 200 { return [cuts] }
  cuts.halves().flat_map(half => live_cuts(sweeper, lap, half, most))
}

// No lap from one of these cuts serves more than `bound`. For a single cut, that's exact.
type Branch { cuts: Cuts, bound: Int }

fn is_more_promising(a: Branch, b: Branch) -> Bool {
  (-a.bound, a.cuts.spread(), a.cuts.first) < (-b.bound, b.cuts.spread(), b.cuts.first)
}

// Searches by branch and bound for the lap that serves the most.
fn best_cut(
  sweeper: Sweeper,
  lap: Int,
  cuts: Cuts,
  needed: Int,
  ceiling: Int,
  live: [Cuts] = [],
) -> Int? {
  var branches = Heap<Branch>(), to_beat = needed - 1

  // The first cut goes by itself, since it's often as good as any, and then it prunes the others.
  var parts = [Cuts { ..cuts, last: cuts.first }, Cuts { ..cuts, first: cuts.first + 1 }]
  loop {
    for whole in parts {
      if whole.first > whole.last or to_beat >= ceiling { continue }
      part = whole.trimmed(live) else continue
      bound = served_bound(sweeper, lap, part, to_beat + 1) else continue
      branches.push(Branch { cuts: part, bound: min(bound, ceiling) }, is_more_promising)
      if part.first == part.last { to_beat = bound }
    }

    best = (try branches.pop(is_more_promising)).cuts
    if best.first == best.last { return best.first }
    parts = best.halves()
  }
}

// Returns the most that a lap from these cuts might serve, or none if that's fewer than `needed`.
fn served_bound(sweeper: Sweeper, lap: Int, cuts: Cuts, needed: Int) -> Int? {
  (start, end) = cuts.outer(lap)
  if cuts.spread() == 0 { return sweeper.sweep(start, end, needed)?.served() }
  outer = try sweeper.bound(start, end, needed)

  // The stretches differ by twice the spread, so past this the inner one can't rule anything out.
  if outer - cuts.spread() >= needed { return outer }
  (first, last) = cuts.inner(lap)
  min(outer, (try sweeper.bound(first, last, needed - cuts.spread())) + cuts.spread())
}

// No lap from one of these cuts scores below `bound`. For a single cut, that's exact.
type ScoredBranch { cuts: Cuts, bound: Score }

fn may_be_fairer(a: ScoredBranch, b: ScoredBranch) -> Bool {
  (a.bound, a.cuts.spread(), a.cuts.first) < (b.bound, b.cuts.spread(), b.cuts.first)
}

// Searches by branch and bound for the best score, among the laps that serve `most`.
fn fairest_cut(
  sweeper: Sweeper,
  scorer: Scorer,
  lap: Int,
  all: Cuts,
  most: Int,
  live: [Cuts] = [],
) -> Int {
  var branches = Heap<ScoredBranch>(), cuts = all
  while cuts.first < cuts.last {
    for half in cuts.halves() {
      part = half.trimmed(live) else continue
      bound = score_bound(sweeper, scorer, lap, part, most) else continue
      branches.push(ScoredBranch { cuts: part, bound }, may_be_fairer)
    }

    cuts = branches.pop(may_be_fairer)?.cuts else panic("some lap serves the most")
  }

  cuts.first
}

// Returns none if no lap from these cuts serves `most`. A stretch's best score is only a bound if
// the stretch serves just as many as such a lap would there. Failing that, the idle score is one.
fn score_bound(sweeper: Sweeper, scorer: Scorer, lap: Int, cuts: Cuts, most: Int) -> Score? {
  (start, end) = cuts.outer(lap)
  outer = try sweeper.sweep(start, end, most, keeps_ties: true)
  if outer.served() == most { return sweeper.best_ending(outer, scorer).score }

  // Trimming a plan to fit the inner stretch can only lower its score.
  (first, last) = cuts.inner(lap)
  inner = try sweeper.sweep(first, last, most - cuts.spread(), keeps_ties: true)
  if inner.served() + cuts.spread() > most { return Score.idle() }

  // With so little slack, all laps have nearly the same loads, so this bound would rule out none.
  if sweeper.largest_load() - most < max_antennas { return Score.idle() }
  sweeper.best_ending(inner, scorer).score
}

fn Search.plan_of(self, runs: [Run]) -> Plan {
  var aims = List<Aim?>.filled(@site.antennas.size, none)
  var served_by = List<Size?>.filled(@site.customers.size, none)
  for run in runs {
    antenna = @site.antennas[run.antenna]
    var group = List<Int>()
    for place in run.start..run.end {
      if antenna.reaches(@ring.stop(place).position) { group.push(place) }
    }

    first = group.first() else continue
    aim = @ring.best_aim(antenna.width, first, group[group.size - 1], run.kept_at)
    aims[run.antenna] = aim else panic("a beam covers any part of a run")
    for place in group { served_by[@ring.stop(place).customer] = run.antenna }
  }

  Plan { aims, served_by }
}
