import ./counts { TwoToFive, TwoToSix }
import ./cuts_by_served { live_cuts }
import ./samples { many_cuts_site }
import ./search { trial_of, trial_with_turns }

test "no lap scores below the bound for its cuts" (seed: u32, antennas: TwoToSix) {
  trial = trial_of(many_cuts_site(seed, antennas), seed) else return
  (sweeper, scorer, lap) = (trial.sweeper, trial.scorer(), trial.ring.lap())
  for (cuts, most, best) in trial.ranges() {
    expect score_bound(sweeper, scorer, lap, cuts, most) is some(bound)
      and if cuts.spread() == 0 { bound == best } else { bound <= best }
  }
}

test "the fairest cut is the best of its range, whichever that is" (seed: u32, antennas: TwoToSix) {
  trial = trial_of(many_cuts_site(seed, antennas), seed) else return
  (sweeper, scorer, lap) = (trial.sweeper, trial.scorer(), trial.ring.lap())
  for (cuts, most, best) in trial.ranges() {
    cut = fairest_cut(sweeper, scorer, lap, [cuts], most)
    expect trial.served[cut] == most and trial.scores[cut] == best
  }
}

test "with turns, the bound on scores holds, and the fairest cut is among the live ones" (
  seed: u32,
  antennas: TwoToFive,
) {
  trial = trial_with_turns(seed, antennas) else return
  (sweeper, scorer, lap) = (trial.sweeper, trial.scorer(), trial.ring.lap())
  for (cuts, most, best) in trial.ranges() {
    expect score_bound(sweeper, scorer, lap, cuts, most) is some(bound) and bound <= best
    cut = fairest_cut(sweeper, scorer, lap, live_cuts(sweeper, lap, cuts, most), most)
    expect trial.served[cut] == most and trial.scores[cut] == best
  }
}
