// The groups that one antenna may serve. A group is everyone in its range within one run of places.
import ./compass { Angle, Tick }
import ./rings { Ring }
import ./sites { Antenna }

// What a search asks of one antenna.
pub data Terms { max_load: Size, min_room: Angle }

pub type Choices {
  pub readonly in_range_before: List<Int>,  // For each place, a count of those that come before it.
  pub readonly earliest_start: List<Int>,   // For each end, where the longest run up to it starts.
  pub readonly latest_end: List<Int>,       // For each start, where the longest run from it ends.
  pub readonly largest_load: Int,
  pub readonly kept_at: Tick?,  // The bearing that it has to keep, if any.
}

pub fn Choices.of(ring: Ring, antenna: Antenna, terms: Terms, kept_at: Tick? = none) -> Choices {
  var in_range_before: List<Int> = [0], earliest_start: List<Int> = [0]
  var in_range = 0, start = 0, largest_load = 0
  for last in 0..2 * ring.lap() {
    if antenna.reaches(ring.stop(last).position) { in_range += 1 }
    in_range_before.push(in_range)

    // Any part of a run that meets the terms meets them too, so the start never moves back.
    while start <= last {
      meets_terms = in_range - in_range_before[start] <= terms.max_load
        and ring.best_aim(antenna.width, start, last, kept_at) is some(aim)
        and aim.room >= terms.min_room
      if meets_terms { break }
      start += 1
    }

    earliest_start.push(start)
    largest_load = max(largest_load, in_range - in_range_before[start])
  }

  var latest_end = List<Int>()
  for end, earliest in earliest_start { latest_end.grow_to(earliest, end - 1) }
  latest_end.grow_to(earliest_start.size, 2 * ring.lap())
  Choices { in_range_before, earliest_start, latest_end, largest_load, kept_at }
}

// A run includes its start, and not its end.
pub fn Choices.load(self, start: Int, end: Int) -> Int {
  @in_range_before[end] - @in_range_before[start]
}

pub fn Choices.reaches(self, place: Int) -> Bool { @load(place, place + 1) == 1 }
