import ./counts { TwoToFive, TwoToSix }
import ./samples { many_cuts_site }
import ./search { trial_of, trial_with_turns }

test "no lap serves more than the bound for its cuts" (seed: u32, antennas: TwoToSix) {
  trial = trial_of(many_cuts_site(seed, antennas), seed) else return
  (sweeper, lap) = (trial.sweeper, trial.ring.lap())
  for (cuts, most, _) in trial.ranges() {
    for needed in [most, most - 1] {
      expect served_bound(sweeper, lap, cuts, needed) is some(bound)
        and if cuts.spread() == 0 { bound == most } else { bound >= most }
    }

    if cuts.spread() == 0 { expect served_bound(sweeper, lap, cuts, most + 1) is none }
  }
}

test "the fullest cut is the best of its range, whichever that is" (seed: u32, antennas: TwoToSix) {
  trial = trial_of(many_cuts_site(seed, antennas), seed) else return
  (sweeper, lap) = (trial.sweeper, trial.ring.lap())
  for (cuts, most, _) in trial.ranges() {
    expect fullest_cut(sweeper, lap, [cuts], 0, lap) is some(cut) and trial.served[cut] == most
    expect fullest_cut(sweeper, lap, [cuts], most, most) is some(cut) and trial.served[cut] == most
    expect fullest_cut(sweeper, lap, [cuts], most + 1, most + 1) is none
  }
}

test "with turns, the bound on those served holds, and no cut that's dropped was needed" (
  seed: u32,
  antennas: TwoToFive,
) {
  trial = trial_with_turns(seed, antennas) else return
  (sweeper, lap) = (trial.sweeper, trial.ring.lap())
  for (cuts, most, _) in trial.ranges() {
    expect served_bound(sweeper, lap, cuts, most) is some(bound) and bound >= most

    live = live_cuts(sweeper, lap, cuts, most)
    for cut in cuts.first..=cuts.last {
      if trial.served[cut] == most { expect live.any(each => each.first <= cut <= each.last) }
    }

    expect fullest_cut(sweeper, lap, live, most, most) is some(cut) and trial.served[cut] == most
  }
}

test "with no live cuts, there's no fullest one" {
  trial = trial_of(many_cuts_site(0, 2), 0) else panic("this site has customers to serve")
  expect fullest_cut(trial.sweeper, trial.ring.lap(), [], 0, trial.ring.lap()) is none
}
