// Searches among a ring's cuts by the scores of their laps, once the number served is known.
import ./cuts { Cuts, span_of }
import ./scores { Score, Scorer, max_scored_antennas }
import ./sweeps { Sweeper }

// No lap from one of these cuts scores below `bound`. For a single cut, that's exact.
type Branch { cuts: Cuts, bound: Score }

fn may_be_fairer(a: Branch, b: Branch) -> Bool {
  (a.bound, a.cuts.spread(), a.cuts.first) < (b.bound, b.cuts.spread(), b.cuts.first)
}

// Searches the `live` cuts by branch and bound for the best score, among the laps that serve
// `most`.
pub fn fairest_cut(sweeper: Sweeper, scorer: Scorer, lap: Int, live: [Cuts], most: Int) -> Int {
  var branches = Heap<Branch>(), cuts = span_of(live) else panic("some lap serves the most")
  while cuts.first < cuts.last {
    for half in cuts.halves() {
      part = half.trimmed(live) else continue
      bound = score_bound(sweeper, scorer, lap, part, most) else continue
      branches.push(Branch { cuts: part, bound }, may_be_fairer)
    }

    cuts = branches.pop(may_be_fairer)?.cuts else panic("some lap serves the most")
  }

  cuts.first
}

// Returns none if no lap from these cuts serves `most`. A stretch's best score is only a bound if
// the stretch serves just as many as such a lap would there. Failing that, the idle score is one.
fn score_bound(sweeper: Sweeper, scorer: Scorer, lap: Int, cuts: Cuts, most: Int) -> Score? {
  (start, end) = cuts.outer(lap)
  outer = try sweeper.sweep(start, end, most, keeps_ties: true)
  if outer.served() == most { return sweeper.best_ending(outer, scorer).score }

  // Trimming a plan to fit the inner stretch can only lower its score.
  (first, last) = cuts.inner(lap)
  inner = try sweeper.sweep(first, last, most - cuts.spread(), keeps_ties: true)
  if inner.served() + cuts.spread() > most { return Score.idle() }

  // With so little slack, all laps have nearly the same loads, so this bound would rule out none.
  if sweeper.largest_load() - most < max_scored_antennas { return Score.idle() }
  sweeper.best_ending(inner, scorer).score
}
