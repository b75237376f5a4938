fn orders_for(ranges: [Int]) -> Orders {
  antennas = ranges.map(range => Antenna { name: "", width: 90_00, range, capacity: 1 })
  Orders.of(antennas, ranges.map(_ => Terms { max_load: 1, min_room: 0 }))
}

test "antennas that are alike share a chain" {
  expect orders_for([5, 7, 5]) == Orders { chains: [[0, 2], [1]], has_every_order: true }
  expect orders_for(List.filled(300, 5)).has_every_order
}

test "up to eight different antennas are tried in every order, and no antenna is ever lost" {
  count = each(1..=40)
  orders = orders_for(List.filled_by(count, i => i + 1))
  expect orders.has_every_order == (count <= 8)
  expect orders.chains.join([]).sorted() == List.filled_by(count, i => Size(i))
}

test "every antenna is in some handful, and a sweep can afford each where it can afford any" {
  count = each(9, 10, 12, 40, 128, 300)
  sets = handfuls(count)
  expect Set.of(sets.join([])).keys().sorted() == List.filled_by(count, i => Size(i))
  for set in sets {
    expect set.size == 1 or (1 << set.size) * (count - set.size + 1) <= max_stages
  }
}
