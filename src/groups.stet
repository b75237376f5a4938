// The rule that an antenna's group is consecutive, and its check. A group is read across its beam,
// from the first edge, so due north is no different from any other direction.
import ./geometry { Position, is_before }
import ./sites { Site }

// Whoever stands between two of the antenna's customers is one of them too, or else is out of its
// range and has no other antenna. `edge` is a point on the first edge of its beam.
pub spec fn is_consecutive(site: Site, served_by: [Size?], antenna: Size, edge: Position) -> Bool {
  antenna < site.antennas.size
    and served_by.size == site.customers.size
    and every first in 0..served_by.size {
      every last in 0..served_by.size {
        every between in 0..served_by.size {
          if served_by[first] == antenna
              and served_by[last] == antenna
              and comes_first(site, edge, first, between)
              and comes_first(site, edge, between, last) {
            may_stand_inside(site, served_by, antenna, between)
          }
        }
      }
    }
}

spec fn may_stand_inside(site: Site, served_by: [Size?], antenna: Size, customer: Int) -> Bool {
  served_by[customer] == antenna
    or (served_by[customer] is none
      and not site.antennas[antenna].reaches(site.customers[customer].position))
}

// Says whether a clockwise sweep from `edge` meets customer `a` before customer `b`. In one
// direction it meets the nearest first, and then goes by the file. It never meets one at the mast.
spec fn comes_first(site: Site, edge: Position, a: Int, b: Int) -> Bool {
  opaque

  p = site.customers.get(a)?.position else return false
  q = site.customers.get(b)?.position else return false
  if p.is_at_mast() or q.is_at_mast() { return false }
  if is_before(p, edge) != is_before(q, edge) { return is_before(q, edge) }
  if is_before(p, q) or is_before(q, p) { return is_before(p, q) }
  farther = q.east * q.east + q.north * q.north - p.east * p.east - p.north * p.north
  farther > 0 or (farther == 0 and a < b)
}

spec fn has_direction(site: Site, customer: Int) -> Bool {
  site.customers.get(customer) is some(found) and not found.position.is_at_mast()
}

// A sweep puts everyone whom it meets in one line.
proof fn sweep_is_ordered(site: Site, edge: Position) {
  claim every a: Int, b: Int, c: Int {
    if comes_first(site, edge, a, b) and comes_first(site, edge, b, c) {
      comes_first(site, edge, a, c)
    }
  }

  claim every a: Int, b: Int {
    (comes_first(site, edge, a, b) or comes_first(site, edge, b, a))
      == (a != b and has_direction(site, a) and has_direction(site, b))
  }
}

pub fn passes_group_check(site: Site, served_by: [Size?], antenna: Size, edge: Position) -> Bool {
  require antenna < site.antennas.size, served_by.size == site.customers.size
  claim result == is_consecutive(site, served_by, antenna, edge)

  proof sweep_is_ordered(site, edge)
  (first, last) = outermost(site, served_by, antenna, edge) else return true

  // Whoever is between any two of the group is between these two.
  prove every i in 0..served_by.size {
    every j in 0..served_by.size {
      if served_by[i] == antenna {
        (if comes_first(site, edge, i, j) { comes_first(site, edge, first, j) })
          and (if comes_first(site, edge, j, i) { comes_first(site, edge, j, last) })
      }
    }
  }

  for index, customer in site.customers {
    invariant every i in 0..index {
      if comes_first(site, edge, first, i) and comes_first(site, edge, i, last) {
        may_stand_inside(site, served_by, antenna, i)
      }
    }

    server = served_by[index]
    if server == antenna { continue }
    if server is none and not site.antennas[antenna].reaches(customer.position) { continue }
    if precedes(site, edge, first, index) and precedes(site, edge, index, last) { return false }
  }

  true
}

// Returns the first and the last of the antenna's customers, or none if a sweep meets none.
fn outermost(site: Site, served_by: [Size?], antenna: Size, edge: Position) -> (Size, Size)? {
  require served_by.size == site.customers.size
  claim are_outermost(site, served_by, antenna, edge, served_by.size, result)

  proof sweep_is_ordered(site, edge)
  var ends: (Size, Size)? = none
  for index, customer in site.customers {
    invariant are_outermost(site, served_by, antenna, edge, index, ends)

    if served_by[index] != antenna or customer.position.is_at_mast() { continue }
    (first, last) = ends else (index, index)
    ends = (
      if precedes(site, edge, index, first) { index } else { first },
      if precedes(site, edge, last, index) { index } else { last },
    )
  }

  ends
}

// Says whether `ends` are the antenna's outermost customers, among the first `count` in the file.
spec fn are_outermost(
  site: Site,
  served_by: [Size?],
  antenna: Size,
  edge: Position,
  count: Int,
  ends: (Size, Size)?,
) -> Bool {
  (first, last) = ends
    else return every i in 0..count { not is_member(site, served_by, antenna, i) }
  is_member(site, served_by, antenna, first)
    and is_member(site, served_by, antenna, last)
    and every i in 0..count {
      if is_member(site, served_by, antenna, i) {
        (i == first or comes_first(site, edge, first, i))
          and (i == last or comes_first(site, edge, i, last))
      }
    }
}

spec fn is_member(site: Site, served_by: [Size?], antenna: Size, customer: Int) -> Bool {
  0 <= customer < served_by.size
    and served_by[customer] == antenna
    and has_direction(site, customer)
}

fn precedes(site: Site, edge: Position, a: Size, b: Size) -> Bool {
  require a < site.customers.size, b < site.customers.size
  claim result == comes_first(site, edge, a, b)

  (p, q) = (site.customers[a].position, site.customers[b].position)
  if p.is_at_mast() or q.is_at_mast() { return false }
  is_past_north = is_before(q, edge)
  if is_before(p, edge) != is_past_north { return is_past_north }
  is_before(p, q) or (not is_before(q, p) and (p.squared_distance(), a) < (q.squared_distance(), b))
}
