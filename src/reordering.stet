// Where a search can't afford to keep trying every order of the antennas, this looks for a better
// one than a plan's own. With up to twelve it tries them all, and with more it moves a few at a
// time.
part of search

// Says whether `fuller_plan` and `plan_reaching` find a plan whenever there is one.
pub fn Search.is_exhaustive(self) -> Bool { @site.antennas.size <= max_for_every_order }

// Returns a plan that serves more, if it finds one, and then tries that plan's order from now on.
// If it returns none, no antenna that's off could serve anyone between this plan's groups.
pub fn Search.fuller_plan(edit self, found: Found) -> Found? {
  if @is_exhaustive() and not @is_certainly_most(found.plan.served()) {
    return @best_in_any_order(found.plan.served() + 1, @ring.lap())
  }

  var best = copy found
  while not @is_certainly_most(best.plan.served()) {
    reordered = @reordered(best)
    if reordered.plan.served() == best.plan.served() { break }
    @starts = @group_starts(reordered)
    best = @fullest_plan()
  }

  if best.plan.served() > found.plan.served() { best } else { none }
}

// Returns a plan that serves at least `most`, and as many as any in the orders that are then tried.
// If every order is, none may serve more than `most`.
pub fn Search.plan_reaching(edit self, most: Int) -> Found? {
  terms = @loosest_terms()
  if @orders(terms).is_complete { return @plan_serving(most, terms) }
  if @is_exhaustive() {
    return @plan_serving(most, terms) else @best_in_any_order(most, most)
  }

  fullest = @fullest_plan()
  if fullest.plan.served() >= most { return fullest }
  starts = copy @starts
  if @fuller_plan(fullest) is some(fuller) and fuller.plan.served() >= most { return fuller }

  // The caller keeps its plan, so that plan's order has to stay among those that are tried.
  @starts = starts
  none
}

// If it finds a plan, that plan's order is tried from now on.
fn Search.best_in_any_order(edit self, needed: Int, ceiling: Int) -> Found? {
  terms = @loosest_terms()
  found = try @best_plan(terms, Orders.all(@site.antennas, terms, @keeps_some()), needed, ceiling)
  @starts = @group_starts(found)
  found
}

// Lets each handful of antennas go anywhere while the rest keep their order, and keeps every gain.
fn Search.reordered(self, found: Found) -> Found {
  terms = @loosest_terms()
  var best = copy found, sweeper = @sweeper(terms)
  for handful in handfuls(terms.size) {
    starts = @group_starts(best)
    lineup = List.filled_by(starts.size, i => Size(i)).sorted_by(antenna => starts[antenna])
    moved = handful.map(index => lineup[index])
    var chains: List<List<Size>> = [lineup.filter(antenna => not moved.has(antenna))]
    for antenna in moved { chains.push([antenna]) }
    sweeper.set_chains(chains)
    sweep = sweeper.sweep(best.cut, best.cut + @ring.lap(), best.plan.served() + 1) else continue
    best.plan = @plan_of(sweeper.runs(sweep))
  }

  best
}

// Returns the place where each antenna's group starts in the plan's lap, or 0 if it's off.
fn Search.group_starts(self, found: Found) -> List<Int> {
  var starts = List.filled(@site.antennas.size, 0)
  for place in reverse found.cut..found.cut + @ring.lap() {
    if found.plan.served_by[@ring.stop(place).customer] is some(antenna) { starts[antenna] = place }
  }

  starts
}
