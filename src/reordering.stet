// Where there are too many orders of the antennas to try them all, this looks for a better one than
// a plan's own, by moving a few antennas at a time.
part of search

// Returns a plan that serves more, if it finds one, and then tries that plan's order from now on.
// If it returns none, no antenna that's off could serve anyone between this plan's groups.
pub fn Search.fuller_plan(edit self, found: Found) -> Found? {
  var best = copy found
  while not @is_certainly_most(best.plan.served()) {
    reordered = @reordered(best)
    if reordered.plan.served() == best.plan.served() { break }
    @starts = @group_starts(reordered)
    best = @fullest_plan()
  }

  if best.plan.served() > found.plan.served() { best } else { none }
}

// Returns a plan that serves at least `most`, and as many as any in the orders that are then tried.
// If every order is, none may serve more than `most`.
pub fn Search.plan_reaching(edit self, most: Int) -> Found? {
  terms = @loosest_terms()
  if @orders(terms).is_complete { return @plan_serving(most, terms) }
  fullest = @fullest_plan()
  if fullest.plan.served() >= most { return fullest }
  starts = copy @starts
  if @fuller_plan(fullest) is some(fuller) and fuller.plan.served() >= most { return fuller }

  // The caller keeps its plan, so that plan's order has to stay among those that are tried.
  @starts = starts
  none
}

// Lets each handful of antennas go anywhere while the rest keep their order, and keeps every gain.
fn Search.reordered(self, found: Found) -> Found {
  terms = @loosest_terms()
  var best = copy found, sweeper = @sweeper(terms)
  for handful in handfuls(terms.size) {
    starts = @group_starts(best)
    lineup = List.filled_by(starts.size, i => Size(i)).sorted_by(antenna => starts[antenna])
    moved = handful.map(index => lineup[index])
    var chains: List<List<Size>> = [lineup.filter(antenna => not moved.has(antenna))]
    for antenna in moved { chains.push([antenna]) }
    sweeper.set_chains(chains)
    sweep = sweeper.sweep(best.cut, best.cut + @ring.lap(), best.plan.served() + 1) else continue
    best.plan = @plan_of(sweeper.runs(sweep))
  }

  best
}

// Returns the place where each antenna's group starts in the plan's lap, or 0 if it's off.
fn Search.group_starts(self, found: Found) -> List<Int> {
  var starts = List.filled(@site.antennas.size, 0)
  for place in reverse found.cut..found.cut + @ring.lap() {
    if found.plan.served_by[@ring.stop(place).customer] is some(antenna) { starts[antenna] = place }
  }

  starts
}
