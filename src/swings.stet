// Shares out the new aims among turned antennas of one kind, so that they swing the least in all.
import ./compass { Tick, clockwise }
import ./plans { Plan, is_turned }
import ./sites { Site }

// One end of a swing: an antenna, and the bearing that it has today or in the plan.
type End { antenna: Size, bearing: Tick }

// Each group goes with its aim, so the number served, the shares and the rooms don't change.
// With `trades_only_to_gain`, a kind's aims stay as they are unless trading swings less.
pub fn with_least_swing(site: Site, take plan: Plan, trades_only_to_gain: Bool = false) -> Plan {
  claim result.served() == (old plan).served()
  claim every i, antenna in site.antennas {
    if not is_turned(antenna, (old plan).aims[i]) { result.aims[i] == (old plan).aims[i] }
  }

  indexes = List.filled_by(site.antennas.size, i => Size(i))
  turned = indexes.filter(i => is_turned(site.antennas[i], plan.aims[i]))
  if turned.size < 2 { return plan }

  var heirs = copy indexes, aims = copy plan.aims
  for _, alike in turned.group_by(i => site.antennas[i].kind()) {
    mounts = clockwise_ends(alike, i => site.antennas[i].aimed)
    targets = clockwise_ends(alike, i => plan.aims[i]?.bearing)
    shift = best_shift(mounts, targets)
    if trades_only_to_gain and shifted_swing(mounts, targets, shift) == own_swing(mounts, targets) {
      continue
    }

    for i, mount in mounts {
      target = targets[(i + shift) % targets.size]
      heirs[target.antenna] = mount.antenna
      aims[mount.antenna] = plan.aims[target.antenna]
    }
  }

  Plan { aims, served_by: plan.served_by.map(server => server.map(antenna => heirs[antenna])) }
}

fn clockwise_ends(antennas: [Size], bearing_of: fn(Size) -> Tick?) -> List<End> {
  ends = antennas.map(antenna => {
    End { antenna, bearing: bearing_of(antenna) else panic("a turned antenna has both bearings") }
  })

  ends.sorted_by(end => end.bearing)
}

// Two antennas that pass each other could trade aims and swing no farther. So some best pairing
// keeps their order around the mast, and all that's left to choose is where it starts.
fn best_shift(mounts: [End], targets: [End]) -> Int {
  totals = List.filled_by(targets.size, shift => shifted_swing(mounts, targets, shift))
  totals.find_min_by(total => total) else panic("a kind has an antenna")
}

fn shifted_swing(mounts: [End], targets: [End], shift: Int) -> Int {
  var total = 0
  for i, mount in mounts {
    total += swing(mount.bearing, targets[(i + shift) % targets.size].bearing)
  }

  total
}

// Returns the swing in all if each antenna keeps the aim that it has in the plan.
fn own_swing(mounts: [End], targets: [End]) -> Int {
  shifted_swing(mounts.sorted_by(end => end.antenna), targets.sorted_by(end => end.antenna), 0)
}

fn swing(from: Tick, to: Tick) -> Tick { min(clockwise(from, to), clockwise(to, from)) }
