// Past eight antennas, balance and room are best effort. These tests say what that effort reaches:
// no antenna can be helped unless one that's no better off is hurt, or another becomes as badly
// off.
import ./choices { Choices }
import ./planner { make_plan }
import ./rings { Ring }
import ./samples { unmounted_site }
import ./sweeps { Sweeper }

// Returns the orders that a medium mast's search ends up trying, whatever its terms.
fn chains_tried(site: Site) -> List<List<Size>> {
  var search = Search.new(site)
  _ = search.fullest_in_any_order()
  search.orders(List.filled_by(site.antennas.size, i => Terms { max_load: i, min_room: 0 })).chains
}

// Sweeps from every cut.
fn can_serve(site: Site, chains: [List<Size>], terms: [Terms], needed: Int) -> Bool {
  ring = Ring.of(site)
  sweeper = Sweeper.new(
    List.filled_by(terms.size, i => Choices.of(ring, site.antennas[i], terms[i])),
    chains,
  )

  for cut in 0..ring.lap() {
    if sweeper.sweep(cut, cut + ring.lap(), needed) is not none { return true }
  }

  false
}

test "past eight antennas, no load can be passed to antennas that would still be less busy" {
  site = unmounted_site(u32(each(0..24)), each(9, 11))
  plan = make_plan(site).plan
  chains = chains_tried(site)
  for helped, antenna in site.antennas {
    load = plan.load(helped)
    if load == 0 { continue }
    terms = List.filled_by(site.antennas.size, i => {
      less_busy = (load * site.antennas[i].capacity - 1) / antenna.capacity
      max_load = if i == helped { less_busy } else { max(less_busy, plan.load(i)) }
      Terms { max_load, min_room: 0 }
    })

    expect not can_serve(site, chains, terms, plan.served())
  }
}

test "past eight antennas, no room can be widened at the cost of those that would still have more" {
  site = unmounted_site(u32(each(0..24)), each(9, 11))
  plan = make_plan(site).plan
  chains = chains_tried(site)
  for helped, aim in plan.aims {
    wider = (aim?.room else continue) + 1
    terms = List.filled_by(site.antennas.size, i => {
      min_room = if i == helped { wider } else { min(wider, plan.aims[i]?.room else 0) }
      Terms { max_load: plan.load(i), min_room }
    })

    expect not can_serve(site, chains, terms, plan.served())
  }
}
