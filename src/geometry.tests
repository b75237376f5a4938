fn at(east: Coordinate, north: Coordinate) -> Position { Position { east, north } }

// Returns ticks clockwise from due north, by trigonometry and with no cross product.
fn float_ticks(position: Position) -> F64 {
  degrees = F64(position.east).atan2(F64(position.north)).to_degrees()
  100.0 * if degrees < 0.0 { degrees + 360.0 } else { degrees }
}

test "the eight points of the compass have exact bearings, at any distance" {
  far = each(1, 7, Int.max_value())
  for index, (east, north) in [
    (0, 1),
    (1, 1),
    (1, 0),
    (1, -1),
    (0, -1),
    (-1, -1),
    (-1, 0),
    (-1, 1),
  ] {
    expect at(east * far, north * far).bearing() == Bearing { tick: index * 45_00, is_exact: true }
  }
}

test "the mast has no bearing" { expect at(0, 0).bearing() is none }

test "cross products tell apart directions that floats can't" {
  far = Int.max_value()
  expect is_before(at(far - 2, far - 1), at(far - 1, far))
  expect at(far - 1, far).bearing() == Bearing { tick: 44_99, is_exact: false }
  expect at(1, far).bearing() == Bearing { tick: 0, is_exact: false }
  expect at(-1, far).bearing() == Bearing { tick: 359_99, is_exact: false }
}

test "every edge points at its tick, and comes after the one before" {
  for tick in 0..full_turn {
    expect (float_ticks(edge(tick)) - F64(tick)).abs() < 1e-10
    expect tick == 0 or is_before(edge(tick - 1), edge(tick))
  }
}

test "a bearing agrees with trigonometry" (position: Position) {
  bearing = position.bearing() else return
  expect F64(bearing.tick) - 1e-9 <= float_ticks(position) <= F64(bearing.ceiling()) + 1e-9
}

test "a range includes its end" {
  expect at(-3, 4).is_within(5) and not at(-3, 5).is_within(5)
  expect not at(Int.max_value(), -Int.max_value()).is_within(Int.max_value())
}
