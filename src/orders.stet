// Chooses which orders of the antennas around the mast a search tries. The answer is a list of
// chains: antennas in one chain keep their order, and every interleaving of the chains is tried.
import ./choices { Terms }
import ./sites { Antenna }

// A sweep's time and memory grow with its stages. This many allow any eight antennas in any order.
const max_stages = 256

// Each handful costs a sweep. With more antennas than this, each still gets one.
const max_handfuls = 200

pub data Orders {
  chains: List<List<Size>>,
  has_every_order: Bool,  // Whether every order is as good as one of these.
}

// Returns every order, however many stages that takes.
pub fn Orders.all(antennas: [Antenna], terms: [Terms], keeps_some: Bool) -> Orders {
  // Swapping two antennas that are alike changes nothing, so they only need trying in one order.
  chains = indexes(antennas).group_by(i => (kind_of(antennas[i], keeps_some), terms[i])).values()
  Orders { chains, has_every_order: true }
}

// Returns as many orders as a search can afford to try again and again.
pub fn Orders.of(antennas: [Antenna], terms: [Terms], keeps_some: Bool = false) -> Orders {
  all = Orders.all(antennas, terms, keeps_some)
  if is_affordable(all.chains) { return all }

  // These chains ignore the terms, so stricter terms never bring an order that wasn't tried before.
  var chains = indexes(antennas).group_by(i => kind_of(antennas[i], keeps_some)).values()
  while not is_affordable(chains) {
    chains.sort_by(chain => chain.size)
    shortest = chains.remove(0)
    chains[0].append(shortest)
  }

  Orders { chains, has_every_order: false }
}

fn indexes(antennas: [Antenna]) -> List<Size> { List.filled_by(antennas.size, i => Size(i)) }

// Where an antenna is mounted only matters if some have to be kept there.
fn kind_of(antenna: Antenna, keeps_some: Bool) -> ((Int, Int, Int), Int?) {
  (antenna.kind(), if keeps_some { antenna.aimed } else { none })
}

// Returns sets of indexes below `count`, which between them have every index. Each is as large as a
// sweep can afford, with a chain for each of its members and one chain for all the rest.
pub fn handfuls(count: Size) -> List<List<Size>> {
  var size = 1
  while size < count and (2 << size) * (count - size) <= max_stages { size += 1 }

  // Neighbors can trade places, and so can antennas that are farther apart.
  var sets = Set<List<Size>>()
  for stride in 1..=min(count / 2, max_handfuls.ceil_div(count)) {
    for first in 0..count {
      sets.add(
        Set.of(List.filled_by(size, i => Size((first + i * stride) % count))).keys().sorted()
      )
    }
  }

  sets.keys()
}

fn is_affordable(chains: [List<Size>]) -> Bool {
  if chains.size <= 1 { return true }  // One chain can't be merged any further.
  var stages = 1
  for chain in chains {
    stages *= chain.size + 1
    if stages > max_stages { return false }
  }

  true
}
