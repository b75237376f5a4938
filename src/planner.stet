// Makes the plan for a site.
import ./plans { Plan, is_safe, passes_check }
import ./search { Search }
import ./sites { Site }

pub fn make_plan(site: Site) -> Plan {
  claim is_safe(site, result)

  plan = Search.new(site).fullest_plan()
  if not passes_check(site, plan) { panic("the search made a plan that breaks the rules") }
  plan
}
