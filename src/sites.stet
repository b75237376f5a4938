// A site is what a plan is made for: one mast, and what's around it.
import ./compass { Arc, Tick, full_turn }
import ./geometry { Position }

// A width is an even number of ticks, so a beam's middle and its edges all fall on whole ticks.
pub type Width = Int where 0 < it < full_turn and it % 2 == 0
pub type Positive = Int where it >= 1

pub data Antenna {
  name: Text,
  width: Width,
  range: Positive,
  capacity: Positive,
  aimed: Tick? = none,  // Where its middle points today, if it's mounted.
}

pub data Customer { name: Text, position: Position }
pub data Site { antennas: List<Antenna>, forbidden: List<Arc>, customers: List<Customer> }

pub fn Site.mounted(self) -> Size { @antennas.count(antenna => antenna.aimed is not none) }

// Antennas of one kind can do each other's work.
pub fn Antenna.kind(self) -> (Int, Int, Int) { (@width, @range, @capacity) }

pub fn Antenna.reaches(self, position: Position) -> Bool {
  claim result
    == (position.east * position.east + position.north * position.north <= @range * @range)

  position.is_within(@range)
}
