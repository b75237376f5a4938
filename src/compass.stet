// Angles and arcs. Every angle is a whole number of ticks, which are hundredths of a degree, so an
// aim that's printed is exactly the aim that was checked.

pub const ticks_per_degree = 100
pub const full_turn = 360 * ticks_per_degree

// A direction, clockwise from due north.
pub type Tick = Int where 0 <= it < full_turn
pub type Angle = Int where 0 <= it <= full_turn

// An angle as people write it. Its units are ticks.
pub type Degrees = Decimal(2)

// The directions from `start` clockwise through `span`. Both ends are included.
pub data Arc { start: Tick, span: Angle }

// A direction that needn't be a whole tick. Unless it's exact, it lies between `tick` and the next.
pub data Bearing { tick: Tick, is_exact: Bool }

// Returns the direction that `angle` leads to from due north, however many turns it has.
pub fn direction(angle: Int) -> Tick { angle.floor_mod(full_turn) }

// Returns how far you have to turn clockwise from `from` to face `to`.
pub fn clockwise(from: Tick, to: Tick) -> Tick {
  claim direction(from + result) == to

  if to >= from { to - from } else { to - from + full_turn }
}

// Returns the nearest whole degree, which is the clockwise one from exactly half, and then the one
// on the tick's other side.
pub fn whole_degrees_beside(tick: Tick) -> [Tick; 2] {
  claim result[0] % 100 == 0 and result[1] % 100 == 0
  claim clockwise(tick, result[0]) <= 50 or clockwise(result[0], tick) < 50
  claim clockwise(tick, result[1]) <= 100 or clockwise(result[1], tick) <= 100

  past = tick % ticks_per_degree
  (behind, ahead) = (tick - past, direction(tick - past + ticks_per_degree))
  if 2 * past < ticks_per_degree { [behind, ahead] } else { [ahead, behind] }
}

// Returns the first whole tick that isn't before this bearing. It may be a full turn.
pub fn Bearing.ceiling(self) -> Angle {
  claim @tick <= result <= @tick + 1 and (result == @tick) == @is_exact

  if @is_exact { @tick } else { @tick + 1 }
}

pub fn Arc.end(self) -> Tick { direction(@start + @span) }

pub fn Arc.has(self, tick: Tick) -> Bool {
  // An arc that passes due north holds the directions on both sides of it.
  claim result == (@start <= tick <= @start + @span or tick + full_turn <= @start + @span)

  clockwise(@start, tick) <= @span
}

pub fn Arc.covers(self, bearing: Bearing) -> Bool {
  claim if result { @has(bearing.tick) and @has(direction(bearing.ceiling())) }

  // A bearing that's a hair past the arc's last tick is outside it.
  claim result
    == (@has(bearing.tick) and (bearing.is_exact or bearing.tick != @end() or @span == full_turn))

  turn = clockwise(@start, bearing.tick)
  if bearing.is_exact { turn <= @span } else { turn < @span }
}

// Says whether a bearing is less than a tick from this arc, or inside it.
pub fn Arc.is_near(self, bearing: Bearing) -> Bool {
  claim result
    == (@has(bearing.tick) or (not bearing.is_exact and direction(bearing.tick + 1) == @start))

  @has(bearing.tick) or @has(direction(bearing.ceiling()))
}

pub fn Arc.overlaps(self, other: Arc) -> Bool {
  claim result == any tick: Tick { @has(tick) and other.has(tick) }

  @has(other.start) or other.has(@start)
}

// Writes an angle as in "12.50°".
pub fn in_degrees(angle: Angle) -> Text {
  "{angle / ticks_per_degree}.{(angle % ticks_per_degree).zero_pad(2)}°"
}
