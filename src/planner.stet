// Makes the plan for a site. It serves as many customers as it can, then turns the fewest antennas,
// then evens out the loads, and then leaves as much room for error as it can. With more antennas
// than a score can describe, the last two are best effort, and with more than twelve they all are.
import parallel
import ./fairness { Draft }
import ./orders { max_for_every_order }
import ./plans { Limits, Plan, is_safe, is_within, passes_check, passes_limits_check }
import ./quarters { turned_back, turned_site }
import ./rounding { with_whole_aims }
import ./scores { max_antennas }
import ./search { Search }
import ./sites { Site }
import ./swings { with_least_swing }

// Unless the plan is certainly the fullest, its report warns that another order may serve more.
pub data Outcome { plan: Plan, is_certainly_fullest: Bool }

// With no clock, random numbers or other port, the same site always gets the same plan.
pub fn make_plan(site: Site, limits: Limits = Limits {}) -> Outcome uses nothing {
  claim is_safe(site, result.plan)
  claim is_within(site, limits, result.plan)
  claim if site.antennas.size <= 12 { result.is_certainly_fullest }

  outcome = if site.antennas.size <= max_for_every_order {
    exact = search_for(site, limits)
    if limits.rounds_aims { rounded(site, limits, exact) } else { exact }
  } else {
    best_of_four_views(site, limits)
  }

  if not passes_check(site, outcome.plan) { panic("the search made a plan that breaks the rules") }
  if not passes_limits_check(site, limits, outcome.plan) {
    panic("the search made a plan beyond the limits")
  }

  outcome
}

fn search_for(site: Site, limits: Limits) -> Outcome {
  var search = Search.new(site, limits)
  var draft = Draft.new(search)
  if site.antennas.size <= max_antennas {
    draft.spare_turns(edit search)

    // Counting turns makes each sweep dearer, so there it pays to know which cuts to skip.
    if site.mounted() > 0 { search.drop_dead_cuts(draft.plan.served()) }
    draft.make_fairest(site, search)
  } else {
    draft.make_fairer(site, edit search)
  }

  is_certainly_fullest = search.is_exhaustive() or search.is_certainly_most(draft.plan.served())
  Outcome { plan: draft.plan, is_certainly_fullest }
}

fn rounded(site: Site, limits: Limits, exact: Outcome) -> Outcome {
  // Rounding can change which way of sharing out the aims swings the least.
  whole = with_whole_aims(site, exact.plan, limits.min_room)
  Outcome { ..exact, plan: with_least_swing(site, whole, keeps_ties: true) }
}

// A search that can't try every order is swayed by where due north falls. But a site has the same
// four views after a quarter turn, so the best of them serves and turns just as many.
fn best_of_four_views(site: Site, limits: Limits) -> Outcome {
  first = view(site, limits, 0)
  if first.outcome.is_certainly_fullest and first.outcome.plan.turns(site) == 0 {
    return first.outcome
  }

  views = [first] + parallel.filled_by(3, i => view(site, limits, i + 1))
  views.min_by(each => each.cost)?.outcome else panic("there are four")
}

// The cost is the number served, negated, and then the turns before and after rounding. It has both
// with or without `--whole`, so that the same view is chosen.
type View { outcome: Outcome, cost: (Int, Int, Int) }

fn view(site: Site, limits: Limits, quarters: Size) -> View {
  turned = turned_site(site, quarters)
  exact = search_for(turned, limits)
  whole = rounded(turned, limits, exact)
  plan = turned_back(if limits.rounds_aims { whole.plan } else { exact.plan }, quarters)
  cost = (-plan.served(), exact.plan.turns(turned), whole.plan.turns(turned))
  View { outcome: Outcome { ..exact, plan }, cost }
}
