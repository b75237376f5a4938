// A plain search, for sites that are too large for the model. It tries every group after every set
// of antennas, with no bounds. It shares only the ring with the program.
import ./model { Merit }
import ./plans { Limits }
import ./rings { Ring }
import ./sites { Site }

const max_antennas = 10

// Returns the merit of the best plan.
pub fn plain_best(site: Site, limits: Limits = Limits {}) -> Merit {
  ring = Ring.of(site)
  groups = groups_of(site, ring, limits.min_room)

  // No group is long enough to span all of these cuts, so every plan has a break at one.
  cuts = groups.join([]).join([]).map(group => group.length).max() else 0
  best_of_laps(site, groups, cuts, List.filled(groups.size, 0))
}

// Does the same for the plans in which, from some cut, the antennas of each chain keep their order.
pub fn plain_best_in_order(site: Site, chains: [List<Size>]) -> Merit {
  ring = Ring.of(site)
  var earlier = List.filled(site.antennas.size, 0)
  for chain in chains {
    for i in 1..chain.size {
      earlier[chain[i]] = earlier[chain[i - 1]] + (1 << chain[i - 1])
    }
  }

  best_of_laps(site, groups_of(site, ring), ring.lap(), earlier)
}

// Does the same for the plans that have a break just before the ring's first place.
pub fn plain_best_from_north(site: Site) -> Merit {
  best_of_laps(site, groups_of(site, Ring.of(site)), 1, List.filled(site.antennas.size, 0))
}

// `earlier` has a set for each antenna, as bits, of those that have to come before it or be off.
fn best_of_laps(site: Site, groups: Groups, cuts: Int, earlier: [Int]) -> Merit {
  best = List.filled_by(cuts, cut => best_lap(groups, cut, earlier)).min() else Cost {}
  best.merit(site)
}

// A group that an antenna could serve, which takes up `length` places.
data Group { length: Int, load: Int, share: F64, room: Int }

// For each antenna and each place, the groups that start there, shortest first.
type Groups = List<List<List<Group>>>

fn groups_of(site: Site, ring: Ring, min_room: Int = 0) -> Groups {
  site.antennas.map(antenna => List.filled_by(ring.lap(), start => {
    var groups = List<Group>()
    if not antenna.reaches(ring.stop(start).position) { return groups }
    for last in start..start + ring.lap() {
      aim = ring.best_aim(antenna.width, start, last) else break
      if aim.room < min_room { break }
      if not antenna.reaches(ring.stop(last).position) { continue }
      load = groups.size + 1
      if load > antenna.capacity { break }
      share = F64(load) / F64(antenna.capacity)
      groups.push(Group { length: last + 1 - start, load, share, room: aim.room })
    }

    groups
  }))
}

// Keeps the least cost for every set of antennas, up to every place in the lap from `cut`.
fn best_lap(groups: Groups, cut: Int, earlier: [Int]) -> Cost {
  lap = groups[0].size
  var kept = Map.of_pairs([(0, List.filled(lap + 1, Cost {}))]), best = Cost {}
  for set in 0..1 << groups.size {
    var row = kept.swap_remove(set) else continue
    for place in 1..=lap { row[place] = min(row[place], row[place - 1]) }
    best = min(best, row[lap])
    for antenna, choices in groups {
      if (set >> antenna) % 2 == 1 or (set & earlier[antenna]) != earlier[antenna] { continue }
      edit next = kept.get_or_insert_by(set + (1 << antenna), () => copy row)
      for start, before in row {
        next[start] = min(next[start], before)
        for group in choices[(cut + start) % lap] {
          edit after = next.get(start + group.length) else break
          if before.loss - group.load <= after.loss { after = min(after, before.plus(group)) }
        }
      }
    }
  }

  best
}

// A merit that's quick to copy and to compare. The least is the best.
data Cost {
  loss: Int = 0,                                       // The number served, negated.
  shares: [u64; max_antennas] = [0; max_antennas],     // As bits, which sort as the floats do.
  tightness: [u64; max_antennas] = [0; max_antennas],  // A full turn, less the room.
}

Cost is Ordered

fn Cost.plus(self, group: Group) -> Cost {
  Cost {
    loss: @loss - group.load,
    shares: inserted(@shares, group.share.bits()),
    tightness: inserted(@tightness, u64(360_00 - group.room)),
  }
}

fn inserted(take falling: [u64; max_antennas], value: u64) -> [u64; max_antennas] {
  var carried = value
  for edit item in falling {
    if carried > item { swap(edit carried, edit item) }
  }

  falling
}

fn Cost.merit(self, site: Site) -> Merit {
  Merit {
    served: -@loss,
    shares: @shares[..site.antennas.size].map(bits => F64.from_bits(bits)),
    rooms: @tightness.filter(each => each > 0).map(each => 360_00 - Int(each)),
  }
}
