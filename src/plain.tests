// A plain search, for sites that are too large for the model. It tries every group after every set
// of antennas, with no bounds. It shares only the ring with the program.
import ./compass { Tick }
import ./model { Merit }
import ./plans { Limits }
import ./rings { Ring }
import ./sites { Antenna, Site }

const max_searched_antennas = 13

// Returns the merit of the best plan.
pub fn plain_best(site: Site, limits: Limits = Limits {}) -> Merit {
  ring = Ring.of(site)
  roles = roles_of(site, ring, limits.min_room)

  // No group is long enough to span all of these cuts, so every plan has a break at one.
  cuts = roles.flat_map(role => role.groups.join([])).map(group => group.length).max() else 0
  best_of_laps(
    site,
    roles,
    cuts,
    List.filled(site.antennas.size, 0),
    limits.max_turns else site.mounted(),
  )
}

// Does the same for the plans in which, from some cut, the antennas of each chain keep their order.
pub fn plain_best_in_order(site: Site, chains: [List<Size>]) -> Merit {
  ring = Ring.of(site)
  var earlier = List.filled(site.antennas.size, 0)
  for chain in chains {
    for i in 1..chain.size {
      earlier[chain[i]] = earlier[chain[i - 1]] + (1 << chain[i - 1])
    }
  }

  best_of_laps(site, roles_of(site, ring), ring.lap(), earlier, 0)
}

// Does the same for the plans that have a break just before the ring's first place.
pub fn plain_best_from_north(site: Site) -> Merit {
  best_of_laps(site, roles_of(site, Ring.of(site)), 1, List.filled(site.antennas.size, 0), 0)
}

// `earlier` has a set for each antenna, as bits, of those that have to come before it or be off.
fn best_of_laps(site: Site, roles: [Role], cuts: Int, earlier: [Int], max_turns: Int) -> Merit {
  best = List.filled_by(cuts, cut => best_lap(roles, cut, earlier, max_turns)).min() else Cost {}
  best.merit(site)
}

// A group that an antenna could serve, which takes up `length` places.
data Group { length: Int, load: Int, share: F64, room: Int }

// One way to use an antenna. For each place, it has the groups that start there, shortest first.
data Role { antenna: Size, turns: Int, groups: List<List<Group>> }

fn roles_of(site: Site, ring: Ring, min_room: Int = 0) -> List<Role> {
  var roles = List<Role>()
  for index, antenna in site.antennas {
    turns = if antenna.aimed is none { 0 } else { 1 }
    roles.push(Role { antenna: index, turns, groups: groups_of(antenna, none, ring, min_room) })
    if antenna.aimed is some(today) {
      roles.push(Role {
        antenna: index,
        turns: 0,
        groups: groups_of(antenna, today, ring, min_room),
      })
    }
  }

  roles
}

fn groups_of(antenna: Antenna, kept_at: Tick?, ring: Ring, min_room: Int) -> List<List<Group>> {
  List.filled_by(ring.lap(), start => {
    var groups = List<Group>()
    if not antenna.reaches(ring.stop(start).position) { return groups }
    for last in start..start + ring.lap() {
      aim = ring.best_aim(antenna.width, start, last, kept_at) else break
      if aim.room < min_room { break }
      if not antenna.reaches(ring.stop(last).position) { continue }
      load = groups.size + 1
      if load > antenna.capacity { break }
      share = F64(load) / F64(antenna.capacity)
      groups.push(Group { length: last + 1 - start, load, share, room: aim.room })
    }

    groups
  })
}

// Keeps the least cost for every set of antennas and number of turns, up to every place in the lap
// from `cut`.
fn best_lap(roles: [Role], cut: Int, earlier: [Int], max_turns: Int) -> Cost {
  lap = roles[0].groups.size
  var kept = Map.of_pairs([((0, 0), List.filled(lap + 1, Cost {}))]), best = Cost {}
  for set in 0..1 << earlier.size {
    for turns in 0..=max_turns {
      var row = kept.swap_remove((set, turns)) else continue
      for place in 1..=lap { row[place] = min(row[place], row[place - 1]) }
      best = min(best, row[lap])
      for role in roles {
        antenna = role.antenna
        if (set >> antenna) % 2 == 1 or (set & earlier[antenna]) != earlier[antenna] { continue }
        edit next =
          kept.get_or_insert_by((set + (1 << antenna), turns + role.turns), () => copy row)
        for start, before in row {
          next[start] = min(next[start], before)
          for group in role.groups[(cut + start) % lap] {
            edit after = next.get(start + group.length) else break
            if before.loss - group.load > after.loss { continue }
            after = min(after, before.plus(group, role.turns))
          }
        }
      }
    }
  }

  best
}

// A merit that's quick to copy and to compare. The least is the best.
data Cost {
  loss: Int = 0,  // The number served, negated.
  turns: Int = 0,
  // As bits, which sort as the floats do.
  shares: [u64; max_searched_antennas] = [0; max_searched_antennas],
  // A full turn, less the room.
  tightness: [u64; max_searched_antennas] = [0; max_searched_antennas],
}

Cost is Ordered

fn Cost.plus(self, group: Group, turns: Int) -> Cost {
  Cost {
    loss: @loss - group.load,
    turns: @turns + turns,
    shares: inserted(@shares, group.share.bits()),
    tightness: inserted(@tightness, u64(360_00 - group.room)),
  }
}

fn inserted(
  take falling: [u64; max_searched_antennas],
  value: u64,
) -> [u64; max_searched_antennas] {
  var carried = value
  for edit item in falling {
    if carried > item { swap(edit carried, edit item) }
  }

  falling
}

fn Cost.merit(self, site: Site) -> Merit {
  Merit {
    served: -@loss,
    turns: @turns,
    shares: @shares[..site.antennas.size].map(bits => F64.from_bits(bits)),
    rooms: @tightness.filter(each => each > 0).map(each => 360_00 - Int(each)),
  }
}
