// Where a search can't afford to keep trying every order of the antennas, these look for a better
// one than a plan's own. Those that end `in_any_order` try them all, and those that end
// `by_handfuls` move a few antennas at a time.
part of search

// Says whether each sweep tries every order, on the loosest terms.
pub fn Search.tries_every_order(self) -> Bool { @orders(@loosest_terms()).has_every_order }

// Says whether an order that isn't tried might beat `served`, which the fullest plan serves.
pub fn Search.may_gain_by_reordering(self, served: Int) -> Bool {
  not @tries_every_order()
    and served != min(@ring.lap(), @loosest_terms().sum(each => each.max_load))
}

// Returns a plan that no order beats. Its own order is tried from now on.
pub fn Search.fullest_in_any_order(edit self) -> Found {
  found = @fullest_plan()
  if not @may_gain_by_reordering(found.plan.served()) { return found }
  @best_in_any_order(found.plan.served() + 1, @ring.lap()) else found
}

// Returns a plan that serves `most`, if any order has one. None may serve more.
pub fn Search.reach_in_any_order(edit self, most: Int) -> Found? {
  found = @plan_serving(most, @loosest_terms())
  if found is not none or @tries_every_order() { found } else { @best_in_any_order(most, most) }
}

// If it finds a plan, that plan's order is tried from now on.
fn Search.best_in_any_order(edit self, needed: Int, ceiling: Int) -> Found? {
  terms = @loosest_terms()
  found = try @best_plan(terms, Orders.all(@site.antennas, terms, @keeps_some()), needed, ceiling)
  @starts = @group_starts(found)
  found
}

// Returns a plan that serves more, if it finds one, and then tries that plan's order from now on.
// If it returns none, no antenna that's off could serve anyone between this plan's groups.
pub fn Search.fuller_by_handfuls(edit self, found: Found) -> Found? {
  var best = copy found
  while @may_gain_by_reordering(best.plan.served()) {
    reordered = @reordered(best)
    if reordered.plan.served() == best.plan.served() { break }
    @starts = @group_starts(reordered)
    best = @fullest_plan()
  }

  if best.plan.served() > found.plan.served() { best } else { none }
}

// Returns a plan that serves at least `most`, and as many as any in the orders that are then tried.
// If every order is, none may serve more than `most`.
pub fn Search.reach_by_handfuls(edit self, most: Int) -> Found? {
  if @tries_every_order() { return @plan_serving(most, @loosest_terms()) }
  fullest = @fullest_plan()
  if fullest.plan.served() >= most { return fullest }
  starts = copy @starts
  if @fuller_by_handfuls(fullest) is some(fuller) and fuller.plan.served() >= most { return fuller }

  // The caller keeps its plan, so that plan's order has to stay among those that are tried.
  @starts = starts
  none
}

// Lets each handful of antennas go anywhere while the rest keep their order, and keeps every gain.
fn Search.reordered(self, found: Found) -> Found {
  terms = @loosest_terms()
  var best = copy found, sweeper = @sweeper(terms)
  for handful in handfuls(terms.size) {
    starts = @group_starts(best)
    lineup = List.filled_by(starts.size, i => Size(i)).sorted_by(antenna => starts[antenna])
    moved = handful.map(index => lineup[index])
    var chains: List<List<Size>> = [lineup.filter(antenna => not moved.has(antenna))]
    for antenna in moved { chains.push([antenna]) }
    sweeper.set_chains(chains)
    sweep = sweeper.sweep(best.cut, best.cut + @ring.lap(), best.plan.served() + 1) else continue
    best.plan = plan_of(@site, @ring, sweeper.runs(sweep))
  }

  best
}

// Returns the place where each antenna's group starts in the plan's lap, or 0 if it's off.
fn Search.group_starts(self, found: Found) -> List<Int> {
  var starts = List.filled(@site.antennas.size, 0)
  for place in reverse found.cut..found.cut + @ring.lap() {
    if found.plan.served_by[@ring.stop(place).customer] is some(antenna) { starts[antenna] = place }
  }

  starts
}
