// Searches among a ring's cuts by the number that their laps serve.
import ./cuts { Cuts, span_of }
import ./sweeps { Sweeper }

// `live_cuts` stops halving once a range is so short that a lap has this many. Going on to single
// cuts would take too long where they're all live.
const live_ranges_per_lap = 200

// No lap from one of these cuts serves more than `bound`. For a single cut, that's exact.
type Branch { cuts: Cuts, bound: Int }

fn is_more_promising(a: Branch, b: Branch) -> Bool {
  (-a.bound, a.cuts.spread(), a.cuts.first) < (-b.bound, b.cuts.spread(), b.cuts.first)
}

// Searches the `live` cuts by branch and bound for the lap that serves the most. Returns none if
// that's fewer than `needed`. No lap serves more than `ceiling`.
pub fn fullest_cut(sweeper: Sweeper, lap: Int, live: [Cuts], needed: Int, ceiling: Int) -> Int? {
  cuts = try span_of(live)
  var branches = Heap<Branch>(), to_beat = needed - 1

  // The first cut goes by itself, since it's often as good as any, and then it prunes the others.
  var parts = [Cuts { ..cuts, last: cuts.first }, Cuts { ..cuts, first: cuts.first + 1 }]
  loop {
    for untrimmed in parts {
      if untrimmed.first > untrimmed.last or to_beat >= ceiling { continue }
      part = untrimmed.trimmed(live) else continue
      bound = served_bound(sweeper, lap, part, to_beat + 1) else continue
      branches.push(Branch { cuts: part, bound: min(bound, ceiling) }, is_more_promising)
      if part.first == part.last { to_beat = bound }
    }

    best = (try branches.pop(is_more_promising)).cuts
    if best.first == best.last { return best.first }
    parts = best.halves()
  }
}

// Returns ranges that have every one of these cuts from which a lap serves `most`.
pub fn live_cuts(sweeper: Sweeper, lap: Int, cuts: Cuts, most: Int) -> List<Cuts> {
  if served_bound(sweeper, lap, cuts, most) is none { return [] }
  if cuts.spread() <= lap / live_ranges_per_lap { return [cuts] }
  cuts.halves().flat_map(half => live_cuts(sweeper, lap, half, most))
}

// Returns the most that a lap from these cuts might serve, or none if that's fewer than `needed`.
fn served_bound(sweeper: Sweeper, lap: Int, cuts: Cuts, needed: Int) -> Int? {
  (start, end) = cuts.outer(lap)
  if cuts.spread() == 0 { return sweeper.sweep(start, end, needed)?.served() }
  outer = try sweeper.bound(start, end, needed)

  // The stretches differ by twice the spread, so past this the inner one can't rule anything out.
  if outer - cuts.spread() >= needed { return outer }
  (first, last) = cuts.inner(lap)
  min(outer, (try sweeper.bound(first, last, needed - cuts.spread())) + cuts.spread())
}
