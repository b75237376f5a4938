// Improves a plan without losing a customer, always helping the antenna that's worst off first.
import ./choices { Terms }
import ./plans { Plan }
import ./search { Found, Search }
import ./sites { Site }
import ./swings { with_least_swing }

// A plan that serves the most, and the terms that it has been held to so far.
pub type Draft { pub readonly plan: Plan, cut: Int, terms: List<Terms> }

pub fn Draft.new(search: Search, fullest: Found) -> Draft {
  Draft { plan: fullest.plan, cut: fullest.cut, terms: search.loosest_terms() }
}

// Starts again from a plan that serves more, and says whether it found one.
pub fn Draft.serve_more_by_handfuls(edit self, edit search: Search) -> Bool {
  fuller = search.fuller_by_handfuls(Found { plan: @plan, cut: @cut }) else return false
  self = Draft.new(search, fuller)
  true
}

// Leaves the search with the fewest turns that still serve as many. This comes before any steps.
// `reach` looks for a plan that serves a given number, within the turns that the search allows.
pub fn Draft.spare_turns(edit self, edit search: Search, reach: fn(edit Search, Int) -> Found?) {
  var least = 0, enough = search.max_turns()
  while least < enough {
    attempt = (least + enough) / 2
    search.allow_turns(attempt)
    if reach(edit search, @plan.served()) is some(found) {
      (self, enough) = (Draft.new(search, found), attempt)
    } else {
      least = attempt + 1
    }
  }

  search.allow_turns(enough)
}

// Slightly stricter terms for one antenna.
type Step { antenna: Size, terms: Terms }

// Replaces the plan with one that no other beats. The steps leave far fewer groups to compare.
pub fn Draft.make_fairest(edit self, site: Site, search: Search) {
  loads_are_settled =
    @tighten_until_tied(search, @load_steps(site), (a, b) => relieves_busier(site, a, b))
  if loads_are_settled {
    _ = @tighten_until_tied(search, @room_steps(site), widens_tighter)
  }

  @plan = with_least_swing(site, search.fairest_plan(@plan.served(), @terms))
}

// Does what it can for any number of antennas. It settles ties by the antennas' order, so it can
// miss the best plan.
pub fn Draft.even_out(edit self, site: Site, search: Search) {
  @balance(site, search)
  @widen_room(site, search)
  @plan = with_least_swing(site, @plan)
}

// Lowers the loads one customer at a time, from the largest share of a capacity down.
fn Draft.balance(edit self, site: Site, search: Search) { @tighten(search, @load_steps(site)) }

fn Draft.load_steps(self, site: Site) -> List<Step> {
  var steps = List<Step>()
  for antenna, terms in @terms {
    for max_load in reverse 0..terms.max_load {
      steps.push(Step { antenna, terms: Terms { ..terms, max_load } })
    }
  }

  steps.sort_with((a, b) => relieves_busier(site, a, b))
  steps
}

// Compares the shares of their capacities that the two steps would take a customer from.
fn relieves_busier(site: Site, a: Step, b: Step) -> Bool {
  i128(a.terms.max_load + 1) * site.antennas[b.antenna].capacity
    > i128(b.terms.max_load + 1) * site.antennas[a.antenna].capacity
}

// Raises the room for error a tick at a time, from the least up. It keeps the loads as they are.
fn Draft.widen_room(edit self, site: Site, search: Search) { @tighten(search, @room_steps(site)) }

fn Draft.room_steps(self, site: Site) -> List<Step> {
  var steps = List<Step>()
  for antenna, terms in @terms {
    if terms.max_load == 0 { continue }
    for min_room in terms.min_room + 1..=site.antennas[antenna].width / 2 {
      steps.push(Step { antenna, terms: Terms { ..terms, min_room } })
    }
  }

  steps.sort_by_int(step => step.terms.min_room)
  steps
}

fn widens_tighter(a: Step, b: Step) -> Bool { a.terms.min_room < b.terms.min_room }

// Takes the steps in order. When one would lose a customer, that antenna's terms are final, and the
// others carry on without it.
fn Draft.tighten(edit self, search: Search, take steps: List<Step>) {
  loop {
    taken = @take_steps(search, steps)
    stuck = steps.get(taken)?.antenna else return
    steps = steps[taken..].filter(step => step.antenna != stuck)
  }
}

// Does the same, but stops and returns false where it would have to choose which antenna gets
// stuck. So every one of the best plans still meets the terms.
fn Draft.tighten_until_tied(
  edit self,
  search: Search,
  take steps: List<Step>,
  is_more_urgent: fn(Step, Step) -> Bool,
) -> Bool {
  loop {
    var terms = copy @terms
    taken = @take_steps(search, steps)
    stuck = steps.get(taken) else return true

    // Take back the steps that tie with the stuck one, and see if it's stuck without them too.
    first_tied = steps.partition_point(step => is_more_urgent(step, stuck))
    apply(edit terms, steps[..first_tied])
    @terms = terms
    apply(edit terms, [stuck])
    if first_tied < taken and search.plan_serving(@plan.served(), terms) is not none {
      return false
    }

    steps = steps[first_tied..].filter(step => step.antenna != stuck.antenna)
  }
}

// Takes as many of the first steps as it can, and returns how many that is. Showing that no cut
// allows a step is the slow part, so this gets all it can from one cut before it looks for another.
fn Draft.take_steps(edit self, search: Search, steps: [Step]) -> Int {
  var taken = @take_steps_at_cut(search, steps), too_many = steps.size + 1, stride = 1
  while taken + 1 < too_many {
    attempt = min(taken + stride, (taken + too_many) / 2)
    var terms = copy @terms
    apply(edit terms, steps[taken..attempt])
    if search.plan_serving(@plan.served(), terms) is some(found) {
      (@plan, @cut, @terms) = (found.plan, found.cut, terms)
      taken = attempt + @take_steps_at_cut(search, steps[attempt..too_many - 1])
      stride *= 2
    } else {
      (too_many, stride) = (attempt, 1)
    }
  }

  taken
}

// Does the same without moving the cut, by binary search.
fn Draft.take_steps_at_cut(edit self, search: Search, steps: [Step]) -> Int {
  var taken = 0, too_many = steps.size + 1, is_first_try = true
  loop {
    free = @count_met(steps[taken..too_many - 1])
    apply(edit @terms, steps[taken..taken + free])
    taken += free
    if taken + 1 == too_many { return taken }

    // Once one antenna is stuck, the next often is too, and then one sweep is enough to show it.
    attempt = if is_first_try { taken + 1 } else { (taken + too_many) / 2 }
    is_first_try = false
    var terms = copy @terms
    apply(edit terms, steps[taken..attempt])
    if search.plan_from(@cut, @plan.served(), terms) is some(plan) {
      (@plan, @terms, taken) = (plan, terms, attempt)
    } else {
      too_many = attempt
    }
  }
}

// Counts the first steps that the plan already meets, which need no search.
fn Draft.count_met(self, steps: [Step]) -> Int {
  loads = List.filled_by(@terms.size, antenna => @plan.load(antenna))
  unmet = steps.find_where(step => {
    loads[step.antenna] > step.terms.max_load
      or (@plan.aims[step.antenna] is some(aim) and aim.room < step.terms.min_room)
  })

  unmet else steps.size
}

fn apply(edit terms: List<Terms>, steps: [Step]) {
  for step in steps { terms[step.antenna] = step.terms }
}
