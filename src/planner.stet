// Makes the plan for a site. It serves as many customers as it can, then turns the fewest antennas,
// then evens out the loads, and then leaves as much room for error as it can. With more antennas
// than a score can describe, the last two are best effort, and with more than twelve they all are.
import ./fairness { Draft }
import ./plans { Limits, Plan, is_safe, is_within, passes_check, passes_limits_check }
import ./rounding { with_whole_aims }
import ./scores { max_antennas }
import ./search { Search }
import ./sites { Site }
import ./swings { with_least_swing }

pub data Outcome { plan: Plan, is_certainly_fullest: Bool }

// With no clock, random numbers or other port, the same site always gets the same plan.
pub fn make_plan(site: Site, limits: Limits = Limits {}) -> Outcome uses nothing {
  claim is_safe(site, result.plan)
  claim is_within(site, limits, result.plan)

  var search = Search.new(site, limits)
  var draft = Draft.new(search)
  if site.antennas.size <= max_antennas {
    draft.spare_turns(edit search)

    // Counting turns makes each sweep dearer, so there it pays to know which cuts to skip.
    if site.mounted() > 0 { search.drop_dead_cuts(draft.plan.served()) }
    draft.make_fairest(site, search)
  } else {
    draft.make_fairer(site, edit search)
  }

  var plan = draft.plan
  if limits.rounds_aims {
    // Rounding can change which way of sharing out the aims swings the least.
    plan = with_least_swing(site, with_whole_aims(site, plan, limits.min_room), keeps_ties: true)
  }

  if not passes_check(site, plan) { panic("the search made a plan that breaks the rules") }
  if not passes_limits_check(site, limits, plan) {
    panic("the search made a plan beyond the limits")
  }

  Outcome { plan, is_certainly_fullest: search.is_certainly_most(plan.served()) }
}
