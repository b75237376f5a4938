// Whole-number positions, and their order around the mast. Only cross products compare directions.
import ./compass { Bearing, Tick, full_turn }

// Leaving out the least Int lets a squared distance fit in an i128.
pub type Coordinate = Int where it > Int.min_value()

// An offset from the mast.
pub data Position { east: Coordinate, north: Coordinate }

pub fn Position.is_at_mast(self) -> Bool { @east == 0 and @north == 0 }

pub fn Position.squared_distance(self) -> i128 { i128(@east) * @east + i128(@north) * @north }

pub fn Position.is_within(self, range: Int) -> Bool {
  claim result == (@east * @east + @north * @north <= range * range)

  @squared_distance() <= i128(range) * range
}

// This is positive if `to` is less than half a turn clockwise from `from`.
fn cross(from: Position, to: Position) -> i128 {
  i128(from.north) * to.east - i128(from.east) * to.north
}

// The first half of the compass starts at due north, and stops just short of due south.
fn Position.is_in_first_half(self) -> Bool { @east > 0 or (@east == 0 and @north > 0) }

// Says whether a clockwise sweep from due north meets `a` strictly before `b`.
pub fn is_before(a: Position, b: Position) -> Bool {
  if a.is_in_first_half() != b.is_in_first_half() { a.is_in_first_half() } else { cross(a, b) > 0 }
}

// Sorting needs an order in which nothing goes in a circle, and in which ties are consistent.
pub proof fn directions_are_ordered(a: Position, b: Position, c: Position) {
  require not a.is_at_mast(), not b.is_at_mast(), not c.is_at_mast()
  claim not (is_before(a, b) and is_before(b, a))
  claim if is_before(a, c) { is_before(a, b) or is_before(b, c) }
}

// Returns a far point in a tick's direction, which stands for a beam's edge there. It's exact at
// multiples of 45°. No whole-number point lies on any other tick, so those are off by a little,
// which is less than 1e-15 radians.
pub fn edge(tick: Tick) -> Position {
  far = 1 << 52
  quarter = full_turn / 4
  eighth = full_turn / 8

  turn = tick % quarter
  from_axis = min(turn, quarter - turn)
  slope = if from_axis == eighth {
    1.0
  } else {
    (F64(from_axis) * 360.0 / F64(full_turn)).to_radians().tan()
  }

  near = (slope * F64(far)).round().to_int(0, far) else panic("a slope is from 0 to 1")
  (across, along) = if turn <= eighth { (near, far) } else { (far, near) }
  match tick / quarter {
    0 => Position { east: across, north: along }
    1 => Position { east: along, north: -across }
    2 => Position { east: -across, north: -along }
    else => Position { east: -along, north: across }
  }
}

// Returns none at the mast itself, which has no direction.
pub fn Position.bearing(self) -> Bearing? {
  claim (result is none) == @is_at_mast()

  // The position is on its tick's edge, or else strictly between that edge and the next.
  claim if result is some(bearing) {
    not is_before(self, edge(bearing.tick))
      and bearing.is_exact == not is_before(edge(bearing.tick), self)
      and (bearing.tick == full_turn - 1 or is_before(self, edge(bearing.tick + 1)))
  }

  if @is_at_mast() { return none }
  var low = 0, high = full_turn
  while high - low > 1 {
    invariant 0 <= low < high <= full_turn
    invariant not is_before(self, edge(low))
    invariant high == full_turn or is_before(self, edge(high))

    middle = (low + high) / 2
    if is_before(self, edge(middle)) { high = middle } else { low = middle }
  }

  Bearing { tick: low, is_exact: not is_before(edge(low), self) }
}
