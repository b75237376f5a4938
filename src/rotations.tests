import ./planner { make_plan }
import ./plans { passes_check, passes_limits_check }
import ./samples { mounted, random_limits, random_site }

test "four rotations by 90° bring a site back, so it has the same four views wherever north is" (
  seed: u32,
) {
  site = mounted(random_site(seed, 3, 6), seed)
  quarters = Size(seed % 4)
  expect rotated_site(rotated_site(site, quarters), 4 - quarters) == site
}

test "a rotated site's plan, rotated back, is safe for the site and turns as many" (seed: u32) {
  (site, limits) = (mounted(random_site(seed, 3, 12), seed), random_limits(seed))
  for quarters in 0..4 {
    rotated = rotated_site(site, quarters)
    plan = make_plan(rotated, limits).plan
    back = rotated_back(plan, quarters)
    expect passes_check(site, back) and passes_limits_check(site, limits, back)
    expect back.turns(site) == plan.turns(rotated)
  }
}
