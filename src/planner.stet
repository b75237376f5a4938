// Makes the plan for a site. It serves as many customers as it can, then turns the fewest antennas,
// then evens out the loads, and then leaves as much room for error as it can. There are three ways
// to do that, by the size of the mast, and no other module chooses among them.
import parallel
import ./fairness { Draft }
import ./plans { Limits, Plan, is_safe, is_within, passes_check, passes_limits_check }
import ./rotations { rotated_back, rotated_site }
import ./rounding { with_whole_aims }
import ./scores { max_scored_antennas }
import ./search { Search }
import ./sites { Site }
import ./swings { with_least_swing }

type MastSize =
  // Up to eight antennas. Every sweep tries every order, and the plan is the best in all four ways.
  | small
  // Up to twelve. Every order is tried for the number served and turned. The rest is best effort.
  | medium
  // Any more. Orders may be missing, so even the number served is best effort, and it may warn.
  | large

// With up to this many antennas, every order can be tried a few times. Each one doubles the time.
const max_medium_antennas = 12

fn size_of_mast(site: Site) -> MastSize {
  count = site.antennas.size
  if count <= max_scored_antennas {
    :small
  } else if count <= max_medium_antennas {
    :medium
  } else {
    :large
  }
}

// Unless the plan is certainly the fullest, its report warns that another order may serve more.
pub data Outcome { plan: Plan, is_certainly_fullest: Bool }

// With no clock, random numbers or other port, the same site always gets the same plan.
pub fn make_plan(site: Site, limits: Limits = Limits {}) -> Outcome uses nothing {
  claim is_safe(site, result.plan)
  claim is_within(site, limits, result.plan)
  claim if site.antennas.size <= 12 { result.is_certainly_fullest }

  outcome = match size_of_mast(site) {
    :small => certain_outcome(site, limits, plan_small_mast(site, limits))
    :medium => certain_outcome(site, limits, plan_medium_mast(site, limits))
    :large => plan_large_mast(site, limits)
  }

  if not passes_check(site, outcome.plan) { panic("the search made a plan that breaks the rules") }
  if not passes_limits_check(site, limits, outcome.plan) {
    panic("the search made a plan beyond the limits")
  }

  outcome
}

fn plan_small_mast(site: Site, limits: Limits) -> Plan {
  var search = Search.new(site, limits)
  var draft = Draft.new(search, search.fullest_plan())
  settle_turns(site, edit draft, edit search, :small)
  draft.make_fairest(site, search)
  draft.plan
}

fn plan_medium_mast(site: Site, limits: Limits) -> Plan {
  var search = Search.new(site, limits)
  fullest = search.fullest_in_any_order()
  var draft = Draft.new(search, fullest)
  settle_turns(site, edit draft, edit search, :medium)
  draft.even_out(site, search)
  draft.plan
}

// A search that can't try every order is swayed by where due north falls. But a site has the same
// four views after it's rotated by 90°, so the best of them serves and turns just as many.
fn plan_large_mast(site: Site, limits: Limits) -> Outcome {
  first = view(site, limits, 0)
  if first.outcome.is_certainly_fullest and first.outcome.plan.turns(site) == 0 {
    return first.outcome
  }

  views = [first] + parallel.filled_by(3, i => view(site, limits, i + 1))
  views.min_by(each => each.cost)?.outcome else panic("there are four")
}

// The cost is the number served, negated, and then the turns before and after rounding. It has both
// with or without `--whole`, so that the same view is chosen.
type View { outcome: Outcome, cost: (Int, Int, Int) }

fn view(site: Site, limits: Limits, quarters: Size) -> View {
  rotated = rotated_site(site, quarters)
  var search = Search.new(rotated, limits)
  exact = draft_by_handfuls(rotated, edit search).plan
  whole = rounded(rotated, limits, exact)
  plan = rotated_back(if limits.rounds_aims { whole } else { exact }, quarters)
  View {
    outcome: Outcome {
      plan,
      is_certainly_fullest: not search.may_gain_by_reordering(plan.served()),
    },
    cost: (-plan.served(), exact.turns(rotated), whole.turns(rotated)),
  }
}

// Plans one view of a large mast. Evening out the loads may free an antenna or open a gap, so that
// another order serves more, and then it starts again from there.
fn draft_by_handfuls(site: Site, edit search: Search) -> Draft {
  var draft = Draft.new(search, search.fullest_plan())
  _ = draft.serve_more_by_handfuls(edit search)

  // Best effort could miss a plan that needs no climb, so a turn has to beat what `--turns 0`
  // gives.
  if search.max_turns() > 0 {
    var still = Search.new(site, Limits { ..search.limits, max_turns: 0 })
    unturned = draft_by_handfuls(site, edit still)
    if unturned.plan.served() >= draft.plan.served() {
      draft = unturned
      if not draft.serve_more_by_handfuls(edit search) { return draft }
    }
  }

  loop {
    // Settling narrows a search, and the look for a fuller plan needs all its turns and cuts.
    var narrowed = copy search
    settle_turns(site, edit draft, edit narrowed, :large)
    draft.even_out(site, narrowed)
    if not draft.serve_more_by_handfuls(edit search) { return draft }
  }
}

// Once the number served is known, this holds the draft and the search to the fewest turns that
// serve as many. Many sweeps follow, for the loads and the rooms, so it may narrow their cuts too.
fn settle_turns(site: Site, edit draft: Draft, edit search: Search, size: MastSize) {
  draft.spare_turns(edit search, (edit trial, most) => match size {
    :small | :medium => trial.reach_in_any_order(most)
    :large => trial.reach_by_handfuls(most)
  })

  if repays_dropping_cuts(site, search, size) { search.drop_dead_cuts(draft.plan.served()) }
}

// Counting turns makes each sweep dearer, so with mounted antennas it pays to know which cuts to
// skip. It does so most where scores are compared, or where orders are missing and every cut
// counts. Dropping cuts can change which of two equal plans is printed.
fn repays_dropping_cuts(site: Site, search: Search, size: MastSize) -> Bool {
  site.mounted() > 0 and (size is :small or not search.tries_every_order())
}

// `exact` is from a search that tried every order.
fn certain_outcome(site: Site, limits: Limits, take exact: Plan) -> Outcome {
  plan = if limits.rounds_aims { rounded(site, limits, exact) } else { exact }
  Outcome { plan, is_certainly_fullest: true }
}

fn rounded(site: Site, limits: Limits, exact: Plan) -> Plan {
  // Rounding can change which way of sharing out the aims swings the least.
  with_least_swing(site, with_whole_aims(site, exact, limits.min_room), trades_only_to_gain: true)
}
