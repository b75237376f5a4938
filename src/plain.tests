// A plain search, for sites that are too large for the model. It tries every group after every set
// of antennas, with no bounds. It shares only the ring with the program.
import ./model { Merit }
import ./rings { Ring }
import ./sites { Site }

const max_antennas = 10

// Returns the merit of the best plan.
pub fn plain_best(site: Site) -> Merit {
  ring = Ring.of(site)
  groups = groups_of(site, ring)

  // No group is long enough to span all of these cuts, so every plan has a break at one.
  cuts = groups.join([]).join([]).map(group => group.length).max() else 0
  best = List.filled_by(cuts, cut => best_lap(site, groups, cut)).min() else Cost {}
  best.merit(site)
}

// A group that an antenna could serve, which takes up `length` places.
data Group { length: Int, load: Int, share: F64, room: Int }

// For each antenna and each place, the groups that start there, shortest first.
type Groups = List<List<List<Group>>>

fn groups_of(site: Site, ring: Ring) -> Groups {
  site.antennas.map(antenna => List.filled_by(ring.lap(), start => {
    var groups = List<Group>()
    if not antenna.reaches(ring.stop(start).position) { return groups }
    for last in start..start + ring.lap() {
      aim = ring.best_aim(antenna.width, start, last) else break
      if not antenna.reaches(ring.stop(last).position) { continue }
      load = groups.size + 1
      if load > antenna.capacity { break }
      share = F64(load) / F64(antenna.capacity)
      groups.push(Group { length: last + 1 - start, load, share, room: aim.room })
    }

    groups
  }))
}

// Keeps the least cost for every set of antennas, up to every place in the lap from `cut`.
fn best_lap(site: Site, groups: Groups, cut: Int) -> Cost {
  lap = groups[0].size
  var kept = List.filled(1 << site.antennas.size, List.filled(lap + 1, Cost {})), best = Cost {}
  for set in 0..kept.size {
    for start in 0..lap {
      before = kept[set][start]
      kept[set][start + 1] = min(kept[set][start + 1], before)
      for antenna in 0..site.antennas.size {
        if (set >> antenna) % 2 == 1 { continue }
        edit row = kept[set + (1 << antenna)]
        for group in groups[antenna][(cut + start) % lap] {
          edit after = row.get(start + group.length) else break
          if before.loss - group.load <= after.loss { after = min(after, before.plus(group)) }
        }
      }
    }

    best = min(best, kept[set][lap])
  }

  best
}

// A merit that's quick to copy and to compare. The least is the best.
data Cost {
  loss: Int = 0,                                       // The number served, negated.
  shares: [u64; max_antennas] = [0; max_antennas],     // As bits, which sort as the floats do.
  tightness: [u64; max_antennas] = [0; max_antennas],  // A full turn, less the room.
}

Cost is Ordered

fn Cost.plus(self, group: Group) -> Cost {
  Cost {
    loss: @loss - group.load,
    shares: inserted(@shares, group.share.bits()),
    tightness: inserted(@tightness, u64(360_00 - group.room)),
  }
}

fn inserted(take falling: [u64; max_antennas], value: u64) -> [u64; max_antennas] {
  var carried = value
  for edit item in falling {
    if carried > item { swap(edit carried, edit item) }
  }

  falling
}

fn Cost.merit(self, site: Site) -> Merit {
  Merit {
    served: -@loss,
    shares: @shares[..site.antennas.size].map(bits => F64.from_bits(bits)),
    rooms: @tightness.filter(each => each > 0).map(each => 360_00 - Int(each)),
  }
}
