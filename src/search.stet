// Finds the groups that serve the most customers around the whole ring, on given terms. It chooses
// which orders and cuts to try, and sweeps one lap from the best cut.
part reordering

import ./choices { Choices, Terms }
import ./cuts { Cuts, all_cuts, cuts_to_try, span_of }
import ./cuts_by_score { fairest_cut }
import ./cuts_by_served { fullest_cut, live_cuts }
import ./orders { Orders, handfuls }
import ./plans { Limits, Plan }
import ./rings { Ring }
import ./runs { plan_of }
import ./scores { Scorer }
import ./sites { Site }
import ./sweeps { Budget, Sweeper }

// Cuts that are spread no wider than this take too few sweeps to repay the search for prices.
const max_unpriced_spread = 10

pub type Search {
  site: read Site,
  ring: Ring,
  pub readonly limits: Limits,
  starts: List<Int>,         // Sorting the antennas by these gives an order that's always tried.
  live: List<Cuts>? = none,  // What `drop_dead_cuts` left, or none if it hasn't been called.
}

pub fn Search.new(site: Site, limits: Limits = Limits {}) -> Search {
  // Mounted antennas are likely to be in a good order already.
  starts = site.antennas.map(antenna => Int(antenna.aimed else 0))
  Search { site, ring: Ring.of(site), limits, starts }
}

// No plan from this search turns more antennas.
pub fn Search.max_turns(self) -> Size {
  if @limits.max_turns is some(turns) { min(turns, @site.mounted()) } else { @site.mounted() }
}

pub fn Search.allow_turns(edit self, turns: Size) { @limits.max_turns = turns }

fn Search.keeps_some(self) -> Bool { @max_turns() < @site.mounted() }

pub fn Search.orders(self, terms: [Terms]) -> Orders {
  var orders = Orders.of(@site.antennas, terms, @keeps_some())
  for edit chain in orders.chains { chain.sort_by(antenna => @starts[antenna]) }
  orders
}

// Returns the terms that ask for nothing more than the rules and the limits do.
pub fn Search.loosest_terms(self) -> List<Terms> {
  @site.antennas.map(antenna => Terms {
    max_load: min(antenna.capacity, @ring.lap()),
    min_room: @limits.min_room,
  })
}

// A plan, and the cut that its lap begins at.
pub data Found { plan: Plan, cut: Int }

pub fn Search.fullest_plan(self) -> Found {
  terms = @loosest_terms()
  @best_plan(terms, @orders(terms), 0, @ring.lap()) else panic("serving nobody is always possible")
}

// Returns a plan that meets stricter terms and still serves `most`, as the fullest plan does.
pub fn Search.plan_serving(self, most: Int, terms: [Terms]) -> Found? {
  @best_plan(terms, @orders(terms), most, most)
}

// Does the same for one cut alone, which takes just one sweep.
pub fn Search.plan_from(self, cut: Int, most: Int, terms: [Terms]) -> Plan? {
  sweeper = @sweeper(terms)
  plan_of(@site, @ring, sweeper.runs(try sweeper.sweep(cut, cut + @ring.lap(), most)))
}

// Sets aside the cuts from which no lap serves `most`, so that the searches with stricter terms
// needn't each rule them out again. The turns that are allowed mustn't grow after this.
pub fn Search.drop_dead_cuts(edit self, most: Int) {
  terms = @loosest_terms()
  (sweeper, cuts) = @sweeper_for_cuts(terms, @orders(terms))
  @live = cuts.flat_map(range => live_cuts(sweeper, @ring.lap(), range, most))
}

// Returns the cuts that are worth trying, as ranges in order.
fn Search.cuts(self, choices: [Choices], orders: Orders) -> List<Cuts> {
  if @live is some(live) { return live }

  // Moving a plan's cut changes which antenna is first, so if orders are missing, every cut counts.
  [if orders.has_every_order { cuts_to_try(choices, @ring.lap()) } else { all_cuts(@ring.lap()) }]
}

// Returns the cuts to try, and a sweeper that's ready for them.
fn Search.sweeper_for_cuts(self, terms: [Terms], orders: Orders) -> (Sweeper, List<Cuts>) {
  choices = @choices(terms)
  cuts = @cuts(choices, orders)
  var sweeper = Sweeper.new(choices, orders.chains, @budget(terms))
  if span_of(cuts) is some(span) and span.spread() > max_unpriced_spread {
    sweeper.set_prices(span.first, span.first + @ring.lap())
  }

  (sweeper, cuts)
}

// Returns the plan that serves the most on these terms and in these orders, or none if that's fewer
// than `needed`. No plan serves more than `ceiling`.
fn Search.best_plan(self, terms: [Terms], orders: Orders, needed: Int, ceiling: Int) -> Found? {
  (sweeper, cuts) = @sweeper_for_cuts(terms, orders)
  cut = try fullest_cut(sweeper, @ring.lap(), cuts, needed, ceiling)
  sweep = sweeper.sweep(cut, cut + @ring.lap(), needed) else panic("this cut was swept before")
  Found { plan: plan_of(@site, @ring, sweeper.runs(sweep)), cut }
}

// Returns the plan with the best score, among those that meet the terms and serve `most`.
pub fn Search.fairest_plan(self, most: Int, terms: [Terms]) -> Plan {
  choices = @choices(terms)
  orders = @orders(terms)
  cuts = @cuts(choices, orders)
  sweeper = Sweeper.new(choices, orders.chains, @budget(terms))
  scorer = Scorer.new(@site.antennas, @ring)
  cut = fairest_cut(sweeper, scorer, @ring.lap(), cuts, most)
  sweep = sweeper.sweep(cut, cut + @ring.lap(), most, keeps_ties: true)
    else panic("this cut was swept before")
  plan_of(@site, @ring, sweeper.best_ending(sweep, scorer).runs())
}

fn Search.choices(self, terms: [Terms]) -> List<Choices> {
  List.filled_by(terms.size, i => Choices.of(@ring, @site.antennas[i], terms[i]))
}

fn Search.budget(self, terms: [Terms]) -> Budget {
  if not @keeps_some() { return Budget {} }
  var kept = Map<Size, Choices>()
  for index, antenna in @site.antennas {
    if antenna.aimed is some(today) {
      kept[index] = Choices.of(@ring, antenna, terms[index], today)
    }
  }

  Budget { max_turns: @max_turns(), kept }
}

fn Search.sweeper(self, terms: [Terms]) -> Sweeper {
  Sweeper.new(@choices(terms), @orders(terms).chains, @budget(terms))
}
